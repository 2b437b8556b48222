p {
  margin: 6vh 0 0;
  color: var(--gold);
  font: italic clamp(3rem, 14vh, 8rem) / 1 var(--font-heading);
  text-align: center;
  text-shadow: 0 3px 24px #000, 0 1px 3px #000;
  animation: appear 0.7s 0.3s ease-out backwards;
}

svg { position: absolute; width: 7vmin; height: 7vmin; margin: -3.5vmin; animation: throw 1.1s backwards; }
circle { fill: #d92342; }
.petals { fill: none; stroke: #7d0d22; }
.stem { fill: #3f8a46; stroke: #2e6b36; stroke-width: 1.6; }

@keyframes appear {
  from { opacity: 0; scale: 0.7; }
}

@keyframes throw {
  from { translate: 0 60vh; scale: 2.5; transform: rotate(-400deg); animation-timing-function: ease-out; }
  60% { translate: 0 -24vh; animation-timing-function: ease-in; }
}

@media (prefers-reduced-motion: reduce) {
  p, svg { animation: none; }
}
