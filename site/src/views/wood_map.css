.map { grid-area: map; align-self: start; justify-self: end; width: min(10.5rem, 24vw, 25vh); padding: 0.3rem }
svg { display: block; width: 100% }

/* A contrast theme leaves a drawing's colors alone, so they need their dark ground. */
@media (forced-colors: active) { svg { forced-color-adjust: none; border-radius: 0.7rem; background: var(--ink) } }

.trunk { fill: #c9b391 }
.bough { stroke: #a58f6e; stroke-width: 0.7; stroke-linecap: round }
.flyer { fill: white }
polyline { fill: none; stroke-width: 0.9; stroke-linecap: round; stroke-linejoin: round }
.guide { stroke-width: 0.6; stroke-dasharray: 1 1.6 }
.curtain { stroke-width: 1.9 }
.target { fill: none; stroke-width: 0.8 }
.ahead { stroke: var(--beacon) }
.made { stroke: var(--good) }
.missed { stroke: var(--bad) }
