.sheet { fill: #fff0c4; opacity: 0.76 }
.descent { fill: none; stroke: #5a2a1e; stroke-width: 1.3; opacity: 0.7 }
.descent.traced { stroke: #1a120a; stroke-width: 2.8; opacity: 1 }

.life { cursor: pointer }
.span { stroke: #a5301f; stroke-width: 2.5; stroke-linecap: round }
.habit .span { stroke-width: 4.5 }
.ritual .span { stroke-width: 8 }
.written { fill: #fffdf6; stroke: #1f3a6e; stroke-width: 1.5 }
.pin { fill: #fffaee; stroke: #a5301f; stroke-width: 2 }
.life:hover .pin { stroke-width: 4 }
.traced .pin { fill: #a5301f }
.selected .pin { stroke: #1a120a; stroke-width: 3; r: 12px }
text { fill: #2a2219; font-size: 12px; font-weight: 700; text-anchor: middle; font-variant-numeric: lining-nums }
.traced text { fill: #fff }

.believed { fill: none; stroke: #f0402a; stroke-width: 2.5; stroke-dasharray: 2 6; stroke-linecap: round }
.really { stroke: #0a5fd0; stroke-width: 3 }
.cause { fill: #ffd23d; stroke: #0a5fd0; stroke-width: 3 }
