svg { display: block; width: 100%; font-size: 15px }
text { text-anchor: middle; font-weight: 700; fill: var(--ink) }

.figure { font: 700 2em var(--font-heading); fill: var(--edge) }
.fence { stroke: #6f685f; stroke-width: 1.5 }
.measure { fill: none; stroke: var(--ink) }

.scrap-0 { fill: #81796d }
.scrap-1 { fill: #474139 }
.scrap-2 { fill: #9b8b6c }

.stream { fill: none; stroke: #d9531a; stroke-width: 3; stroke-dasharray: 2 8; stroke-linecap: round }
.arrow { fill: var(--high) }

@media (prefers-reduced-motion: no-preference) {
  .stream { animation: drift 0.8s linear infinite }
}

@keyframes drift {
  to { stroke-dashoffset: -10 }
}

.key-number circle { r: 0.8em; fill: var(--ink); stroke: var(--paper); stroke-width: 1.5 }
.key-number text { fill: #fff; dominant-baseline: central }

figcaption { display: grid; grid-template-columns: repeat(auto-fit, minmax(13rem, 1fr)); gap: 0.7rem 1.75rem; margin-top: 0.8rem }
figcaption p { font-size: 0.88rem; line-height: 1.4 }
figcaption b { display: block; margin-bottom: 0.2rem }

.count { display: inline-block; width: 1.4em; margin-right: 0.15em; border-radius: 50%; background: var(--ink); color: #fff; text-align: center }

@container (width < 46rem) {
  svg { font-size: 25px }
}
