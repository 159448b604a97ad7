.ground { fill: #163f73 }
text { fill: currentColor; font-size: 15px }
.heading, .date { fill: #a9c8ee; font-size: 12px }
.heading { letter-spacing: 2px }
.date { text-anchor: middle }
.decade { stroke: #ffffff1c }

.inlet, .siphon { color: #fff }
.dead { color: #a3bddf }
.guide { stroke: #ffffff30; stroke-dasharray: 2 5 }
.stub { stroke: currentColor; stroke-width: 4 }
.done { fill: #fff; stroke: #020c1c; stroke-width: 2 }

.outlet { color: #ffc08f }
.outlet.welcome { color: #8ff0dc }
.sign { font-weight: 700 }
.timing { fill: #cfe0f5; font-size: 12.5px }
.seal { fill: #ffd23d; stroke: #020c1c; stroke-width: 2 }
.seal path { fill: none; stroke-width: 2.5 }
.siphon { font-style: italic }
.casing, .wall, .bore { fill: none; stroke-linejoin: round }
.casing { stroke: #020c1c; stroke-width: 11 }
.wall { stroke: currentColor; stroke-width: 6 }
.bore { stroke: #163f73; stroke-width: 2; stroke-dasharray: 4 12; animation: flow 1.2s linear infinite }

@keyframes flow { to { stroke-dashoffset: -16 } }
