.nameplate {
  fill: #ffe6b8;
  font: 600 clamp(0.55rem, 1.1vw, 0.95rem) var(--font-heading);
  letter-spacing: 0.12em;
  text-anchor: middle;
  text-transform: uppercase;
  transition: fill 0.2s;
}

.nameplate.lit { fill: #fff; }
.shade { fill: #12060f; fill-opacity: 0.3; fill-rule: evenodd; }
