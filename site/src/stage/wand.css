.wand { pointer-events: none; will-change: transform; }
.trail { fill: #fff1c9; opacity: 0.65; }
.glow { fill: #fff1c9; opacity: 0.3; }
.tip { fill: #fff; }
.shaft { fill: #fffaf0; stroke: #0006; stroke-width: 0.7; }
.cork { fill: #d9b382; stroke: #5a3a1c; }

.ring {
  fill: none;
  stroke: #fff1c9;
  stroke-width: 4;
  opacity: 0;
  transform-box: fill-box;
  transform-origin: center;
  animation: spread 0.6s ease-out;
}

@keyframes spread {
  from { opacity: 1; scale: 0.15; }
}

.demonstration path { fill: none; stroke: #fffaf0; stroke-width: 3; stroke-linecap: round; opacity: 0.75; }
.demonstration circle { fill: #fff; stroke: #fff1c966; stroke-width: 14; }

@media (prefers-reduced-motion: no-preference) {
  .demonstration circle { animation: bounce ease-in infinite alternate; }
}

@keyframes bounce {
  from { translate: 0 -190px; }
}
