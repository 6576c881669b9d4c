.halo { fill: #b6ff6a; opacity: 0.18 }
.casing { fill: #b6ff6a; stroke: #161c24; stroke-width: 2; stroke-linejoin: round }
.bolt { fill: #161c24 }

@media (prefers-reduced-motion: no-preference) {
  .halo { animation: throb 1.1s ease-in-out infinite alternate }
}

@keyframes throb {
  to { transform: scale(1.3); opacity: 0.08 }
}

.door { color: #66717f }
.door.open { color: #8dff9b }
.doorway { fill: #07090d; stroke: #46444a; stroke-width: 7 }
.open .doorway { fill: #12301c }
.sign { fill: #0b0e13; stroke: currentColor; stroke-width: 2 }
.arrow { fill: none; stroke: currentColor; stroke-width: 5; stroke-linecap: round; stroke-linejoin: round; opacity: 0.25 }
.open .arrow { opacity: 1 }
text { font: 800 16px system-ui, sans-serif; fill: currentColor; text-anchor: middle }

.depot { color: #8793a3 }
.depot.lit { color: #ffd27a }
.shed { fill: #0d1118d9; stroke: #2f333c; stroke-width: 6 }
.dock { fill: #262930; stroke: #4b4e57; stroke-width: 2 }
.sling { stroke: #66717f; stroke-width: 2 }
.bulb { fill: #2a303a; stroke: #66717f; stroke-width: 2 }
.lit .bulb { fill: #ffe9a8; stroke: #ffb238 }
.lamp-glow { fill: #ffd27a; opacity: 0; transition: opacity 0.4s }
.lit .lamp-glow { opacity: 0.3 }
