.stratum { font: italic 14px var(--font-heading); fill: #433a2d; text-anchor: end }

.grass { fill: none; stroke: #64853c; stroke-width: 1.6; stroke-linecap: round }
.grass.dead { stroke: #a87f1f }
.crack { fill: none; stroke: #33281b; stroke-width: 1.8 }

.pipe { fill: #fff; stroke: var(--edge); stroke-width: 1.5 }
.cover { fill: var(--fill); stroke: var(--edge); stroke-width: 1.5 }
.water { fill: #5b9bd9 }
.slots { stroke: #0006; stroke-width: 7; stroke-dasharray: 1.2 5 }

[data-status="high"] .pipe { fill: #f3a36b }
[data-status="sound_low"] .pipe { fill: #a9d4cb }
[data-status="unread"] .pipe, [data-status="skipped"] .pipe { fill: #fff5; stroke-dasharray: 3 3 }

@container (width < 46rem) {
  .stratum { font-size: 18px }
}
