path { stroke-linecap: round; stroke-linejoin: round }

.legs { fill: none; stroke: var(--ink); stroke-width: 4 }
.body { stroke: #d12f3f; stroke-width: 7.5 }
.arm { fill: none; stroke: #d12f3f; stroke-width: 3.5 }
.face { fill: #c58c62 }
.helmet { fill: #f7b91e }

.blanket { fill: #2f6fc4 }
.basket { fill: #d12f3f }
.straps { fill: none; stroke: var(--ink); stroke-width: 1.5 }
