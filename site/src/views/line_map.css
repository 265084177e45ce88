.line-map { float: left; width: 8.5rem; margin-right: 0.7rem; border-radius: 0.5rem; background: #0004 }
.others { opacity: 0.3 }
.leader { fill: none; stroke: #ffffff47; stroke-width: 0.4 }
.landing { fill: none; stroke: var(--beacon); stroke-width: 0.8 }
text { fill: var(--cream); font-size: 7px; dominant-baseline: middle }

@media (forced-colors: active) { .line-map { forced-color-adjust: none; background: var(--ink) } }
