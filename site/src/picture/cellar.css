.buried { fill: none; stroke: #52625c; stroke-width: 6; stroke-linejoin: round; opacity: 0.4 }
.query { fill: #8b7660; font-size: 20px; font-style: italic; opacity: 0.6 }
.vault { stroke: #8b7660; stroke-width: 5 }
.main { stroke: #2f5456; stroke-width: 22 }
.shine { stroke: #5c8685; stroke-width: 3 }
.flange { fill: #203b3d }

.valve { cursor: pointer }
.wheel { stroke: #d2432e; transition: rotate 0.9s ease-in-out, stroke 0.2s }
.valve:hover .wheel { stroke: #ee5a42 }
.wheel.turning { rotate: 150deg; stroke: #ff7a4d }
.glint { fill: none; stroke: #ffc9a8; stroke-width: 2; stroke-dasharray: 12 88; stroke-dashoffset: -58; stroke-linecap: round }

.knocking { animation: knock 1.4s infinite }
.knocks { stroke: #ffe9b0; stroke-width: 3; stroke-linecap: round }
.flood { fill: #3f9fd0; opacity: 0.6 }
.drips { stroke: #d9822b; stroke-width: 4; stroke-linecap: round; stroke-dasharray: 3 13; animation: drip 0.8s linear infinite }
.eel path { fill: none; stroke: #b7cf5a; stroke-width: 6; stroke-linecap: round }
.eel > * { animation: slither 1s ease-in-out infinite alternate }

@keyframes knock { 5%, 15%, 25% { translate: 0 -2px } 10%, 20%, 30% { translate: 0 1px } }
@keyframes drip { to { stroke-dashoffset: -32 } }
@keyframes slither { to { translate: 9px 0 } }
