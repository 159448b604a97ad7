.sky, .hill, .turf, .sun, .water { transition: fill 1s, r 1s, y 1s, height 1s }
.sky { fill: #bcd8d6 }
.sun { fill: #fdf3cf }
.clouds { fill: #f7f4e8; transition: opacity 1s; animation: drift 40s ease-in-out infinite alternate }
.aircraft { fill: #6d8487; animation: drift 25s ease-in-out infinite alternate }
.hill { fill: #86a878 }
.hill.far { fill: #a2bf9f }
.turf { fill: #55803f }
.pylons { fill: none; stroke: #68827c }

.parched .sky { fill: #f2d59b }
.parched .sun { fill: #f39a3c; r: 30px }
.parched .clouds { opacity: 0 }
.parched .hill { fill: #c2a65f }
.parched .hill.far { fill: #d8bf83 }
.parched .turf { fill: #a58a3f }

.water { fill: #3f9fd0 }
.rusty .water { fill: #94551f }
.spray {
  fill: none;
  stroke: #2e8fc4;
  stroke-width: 3;
  stroke-linecap: round;
  stroke-dasharray: 6 7;
  animation: pour 0.6s linear infinite;
}
.rusty .spray { stroke: #94551f }

.tank { fill: #e4ece5; stroke: #2f4448; stroke-width: 3 }
.girders { fill: none; stroke: #2f4448; stroke-width: 2; stroke-linejoin: round }
.downpipe { stroke: #45676a; stroke-width: 7 }
.roof { fill: #3d4d57 }
.brick { fill: #b0583b }
.brick.dark { fill: #8f432d }
.stone { fill: #eadfc3 }
.hands { fill: none; stroke: #2a2219; stroke-width: 1.5 }
.lettering { fill: #4a3524; font-size: 9px; font-weight: 700; letter-spacing: 2px; text-anchor: middle }
.lit { fill: #f7d784; stroke: #eadfc3; stroke-width: 2 }
.door { fill: #21403f; stroke: #eadfc3; stroke-width: 2 }
.smoke { fill: #f7f4e8; animation: rise 6s linear infinite }
.inspector { fill: #1c1c26 }

.house { fill: #ecdcba; animation: appear 1s }
.house.tint-1 { fill: #cf8f6a }
.house.tint-2 { fill: #f6f0e2 }
.pane { fill: #5b5148 }
.flats { fill: #c6c8c4 }
.floors { stroke: #5d7079; stroke-width: 3; stroke-dasharray: 3 2 }

.flower { fill: #fff6f0; animation: appear 1s }
.flower.tint-1 { fill: #f08fb0 }
.flower.tint-2 { fill: #ffd84f }
.flower path { stroke: #2f6b2f; stroke-width: 1.5 }

@keyframes drift { to { translate: 60px 0 } }
@keyframes pour { to { stroke-dashoffset: -26 } }
@keyframes rise { to { translate: 46px -26px; r: 15px; opacity: 0 } }
@keyframes appear { from { opacity: 0 } }
