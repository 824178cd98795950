/* The padding keeps the zoom buttons off the last probes' names. */
.viewer { padding-bottom: 2.6rem }

svg { display: block; width: 100%; font-size: 14px }
text { text-anchor: middle }

.span[data-span="quiet"] { display: none }
.span[data-span="open"] { opacity: 0.45 }

.name { fill: var(--soft-ink) }
.figure { fill: var(--edge) }
[data-status="high"] text, [data-status="sound_low"] text { fill: var(--edge); font-weight: 700 }

.bracket { color: var(--high) }
.bracket.bounded { color: var(--low) }
.bracket text { fill: currentColor; font-weight: 700 }
.bracket path { fill: none; stroke: currentColor; stroke-width: 2 }
.bracket:not(.bounded) .length { stroke-dasharray: 6 4 }
.bracket .closed { stroke: var(--low); stroke-width: 4 }

@container (width < 46rem) {
  svg { font-size: 18px }
}

/* Paper can't be panned, so it gets the whole fence. The zoom is an inline style. */
@media print {
  .viewer :global(.zoomable-picture) { scale: none !important; translate: none !important; transition: none !important }
}
