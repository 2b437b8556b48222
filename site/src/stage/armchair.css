.armchair { stroke-linecap: round; }
.velvet { fill: #24483f; }
.piping { fill: none; stroke: #3f7063; stroke-width: 2.5; }
.slipper { fill: #a82a38; stroke: #4a1018; stroke-width: 2; }
.tartan { stroke: #f0c36d; stroke-width: 2; opacity: 0.6; }
.sock { fill: #7e7686; }
.fleece { fill: none; stroke: #f3e6cc; stroke-width: 9; }
.pajamas { fill: #5678ab; }
.stripes { stroke: #dbe6f5; stroke-width: 3; }
.foot, .cat-head { transition: rotate 0.12s, translate 0.2s; }
.foot { rotate: 5deg; }
.foot.tapping { rotate: 17deg; }

.fur { fill: #dc8d3f; stroke: #a85d20; stroke-width: 1.5; stroke-linejoin: round; }
.tabby { fill: none; stroke: #a85d20; stroke-width: 4; }
.tail { fill: none; stroke: #c67730; stroke-width: 13; }
.features { fill: none; stroke: #3b1c10; stroke-width: 2; }
.wide-eyes { stroke: #f4f7c0; stroke-width: 13; }
.awake .cat-head { translate: 4px -20px; }
