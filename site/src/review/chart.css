figure { margin: 0; }
svg { display: block; width: 100%; overflow: visible; }
text { fill: #c9b7a4; font-size: 11px; text-anchor: middle; }
.band { fill: #fff; opacity: 0.025; }
.band.shaded { opacity: 0.065; }
.rule { stroke: #ffffff26; }
.scale { text-anchor: end; dominant-baseline: middle; }
.dynamic { font: italic 700 15px var(--font-heading); }
.tempo, .fermata { fill: none; stroke-width: 2.2; stroke-linecap: round; stroke-linejoin: round; }
.tempo { stroke: var(--gold); }
.fermata { stroke: var(--cream); }
.pause { stroke: #ffffff66; stroke-dasharray: 2 4; }
.pause-length { fill: var(--cream); }

figcaption {
  display: flex;
  flex-wrap: wrap;
  justify-content: center;
  gap: 0.1rem 1rem;
  margin: 0.5rem 0 1rem;
  color: #c9b7a4;
  font-size: 0.8rem;
}

.key i { display: inline-block; width: 0.7em; height: 0.7em; margin-right: 0.4em; border-radius: 50%; }
