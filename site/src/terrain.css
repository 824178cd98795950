.brook { fill: none; stroke: #b4d0e2; stroke-width: 6 }
.verge { fill: none; stroke: #cfc7b4; stroke-width: 12 }
.road { fill: none; stroke: #fffdf8; stroke-width: 9.5 }
.tree { fill: #c9d8b4; stroke: #b3c69c }
.fence { fill: #f4eedd; stroke: #6f685f; stroke-width: 1.2; stroke-dasharray: 6 3 }
.contour { fill: #b59f6c22; stroke: #b59f6c77; stroke-width: 0.8 }
.scale { fill: none; stroke: var(--soft-ink) }

stop { stop-color: var(--paper) }

text { text-anchor: middle; fill: var(--soft-ink) }
.site { font: 700 21px var(--font-heading); fill: #574a30 }
.place { font: italic 14px var(--font-heading) }
.water { fill: #47759b }
.scale-text { font-size: 11px }
