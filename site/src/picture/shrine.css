.halo, .drapes, .tag, .rope, .candle { animation: appear 1.2s }
.halo { fill: #f2cd6c; opacity: 0.8 }
.drapes { fill: #8c2331; stroke: #e2b95c; stroke-width: 1.5 }

.string { stroke: #d9c9a5; stroke-width: 1.2 }
.tag { color: #2a2219 }
.card { fill: #f6edd9 }
.habit .card { fill: #e2b95c }
.ritual { color: #ffe9b0 }
.ritual .card { fill: #a5301f; stroke: #e2b95c; stroke-width: 1.5 }
.swing { animation: swing 3.3s ease-in-out infinite alternate }

.candle { fill: #a39882 }
.candle.lit { fill: #fff3d6 }
.flame { fill: #ffc23d; animation: flicker 0.5s infinite alternate }
.cord { fill: none; stroke: #f0dfb0; stroke-width: 3.5; stroke-dasharray: 5 1.5 }
.posts { stroke: #e2b95c; stroke-width: 5; stroke-linecap: round }

.legs { fill: none; stroke: #1f2530; stroke-width: 7; stroke-linecap: round; stroke-linejoin: round }
.arm { fill: none; stroke: #e9dfc8; stroke-width: 4.5; stroke-linecap: round; stroke-linejoin: round }
.body { transition: transform 0.8s }
.kneels .body { transform: translate(-7px, 10px) rotate(14deg) }

@keyframes appear { from { opacity: 0 } }
@keyframes swing { from { rotate: -4deg } to { rotate: 4deg } }
@keyframes flicker { to { opacity: 0.6 } }
