.nameplate {
  fill: #ffe6b8;
  font: 600 clamp(0.55rem, 1.1vw, 0.95rem) var(--font-heading);
  letter-spacing: min(0.12em, 0.15vw);
  text-anchor: middle;
  text-transform: uppercase;
  opacity: 0;
  transition: fill 0.2s, opacity 0.6s;
}

:global(.playing) .nameplate { opacity: 1; }
.nameplate.lit { fill: #fff; }
.shade { fill: #12060f; fill-opacity: 0.3; fill-rule: evenodd; }
