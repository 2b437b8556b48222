.organ { opacity: 0.5; }
.organ path { fill: #2a1418; }
.tier { stroke: #e7b877; stroke-opacity: 0.45; stroke-width: 1.5; }
.riser { fill: #3a1c14; opacity: 0.75; }
.pit { fill: #1a0d14; stroke: #d9a857; stroke-width: 3; }
.cord { fill: none; stroke: #e2b45f; stroke-width: 1.6; }
