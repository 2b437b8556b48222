/* The players and their instruments. A player's `color` is their skin's. */
.player {
  stroke-linecap: round;
  stroke-linejoin: round;

  .shadow { fill: #1c0a06; opacity: 0.32; }
  .chair { fill: #8c1f2f; stroke: #c9994f; stroke-width: 2; }
  .chair-legs { stroke: #b5853f; stroke-width: 3; }
  .trousers { fill: none; stroke: #1b1824; stroke-width: 11; }
  .shoes { stroke: #09070c; stroke-width: 7; }
  .jacket { fill: #242030; }
  .sleeve { fill: none; stroke: #332e44; stroke-width: 8.5; }
  .shirt { fill: #fbf4e6; }
  .hands { stroke: currentColor; stroke-width: 8; }

  .eyes { stroke: #1d1116; stroke-width: 3.2; }
  .line { fill: none; stroke: #3b1c1c; stroke-width: 1.1; }
  .cheeks { stroke: color-mix(in srgb, currentColor 72%, #e8514a); }
  .open-mouth { fill: #5a1620; }

  .wood { fill: #c4641f; stroke: #55240c; stroke-width: 0.8; }
  .rosewood { fill: #9a3820; stroke: #48150c; }
  .blackwood { fill: #0d0b10; stroke: #cfcadb; stroke-width: 0.9; }
  .ebony { fill: #1a1013; }
  .sound-holes { fill: none; stroke: #2f1408; stroke-width: 0.9; }
  .stick { fill: none; stroke: #4b200e; stroke-width: 1.8; }
  .hair { stroke: #fff3d6; stroke-width: 1.4; }
  .spike { fill: none; stroke: #3a3440; stroke-width: 2; }
  .silver { fill: #e9eef5; stroke: #7d8696; stroke-width: 0.6; }
  .keys, .tone-holes { stroke: #e9eef5; stroke-width: 2; stroke-dasharray: 0 4.5; }
  .tone-holes { stroke: #6b7382; }
  .crook { fill: none; stroke: #e9eef5; stroke-width: 1.3; }
  .gold { fill: #f4c552; stroke: #9a6a17; stroke-width: 0.8; }
  .bell { fill: #a06c18; stroke: #ffe08a; stroke-width: 1.6; }
  .tubing, .valves { fill: none; stroke: #f4c552; stroke-width: 2.8; }
  .valves { stroke: #ffe9a8; stroke-width: 2; }
  .wide.tubing { stroke-width: 9; }
  .copper { fill: #c9683a; stroke: #6f2f16; }
  .shell { fill: #2c4f96; stroke: #e9eef5; }
  .drumhead { fill: #f7ecd4; stroke: #b9a27a; }
}

@media (prefers-reduced-motion: no-preference) {
  .bowing .head { animation: bow 1.3s 0.7s 2 ease-in-out; }
}

@keyframes bow {
  40%, 60% { translate: 0 13px; }
}
