.sheet { position: relative }
.frame { overflow: hidden }
svg { display: block; width: 100% }
text { text-anchor: middle }

.span { stroke-width: 9 }
.span[data-span="gas"] { stroke: var(--high) }
.span[data-span="possible"] { stroke: #f0a468 }
.span[data-span="open"] { stroke: #ee9550; stroke-dasharray: 5 6 }

.leader { stroke: var(--ink); stroke-width: 0.7 }
.closure { stroke: var(--low); stroke-width: 5; stroke-linecap: round }

.marker { cursor: pointer }
.dot { fill: var(--fill); stroke: var(--edge); stroke-width: 1.5; transition: fill 0.3s }
.marker:hover .dot { stroke: var(--ink); stroke-width: 2.5 }
.here { fill: #fff9; stroke: var(--ink); stroke-width: 2.5 }
.post-number { fill: var(--on-fill); font-size: 14px; font-weight: 700 }
.figure { fill: #154f4a; font-size: 14px }
[data-status="high"] .figure { fill: #7d2206; font-size: 16px; font-weight: 700 }
.urgent { fill: var(--urgent); stroke: #fff; stroke-width: 4; stroke-linejoin: round; paint-order: stroke; font-size: 15px; font-weight: 700 }

@media (prefers-reduced-motion: no-preference) {
  .cloud { transform-box: fill-box; transform-origin: center; animation: spread 0.9s ease-out }
}

@keyframes spread {
  from { scale: 0 }
}

.notes { margin: 0; padding: 0; list-style: none }

/* The width matches `margin_width`, where the leader lines end. */
.notes li {
  position: absolute;
  width: 19%;
  margin: 0;
  padding-top: 0.25em;
  border-top: 1px solid var(--ink);
  font-size: 1.36cqw;
  line-height: 1.28;
}

.notes .east { right: 0 }
.notes b { display: block; font-size: 1.12em; color: var(--edge) }
.notes [data-status="unread"] b { color: var(--ink) }

figcaption { display: flex; flex-wrap: wrap; justify-content: center; gap: 0.3rem 1rem; margin-top: 0.7rem; font-size: 0.78rem; color: var(--soft-ink) }
figcaption span { display: flex; align-items: center; gap: 0.35rem }
figcaption p { flex-basis: 100%; text-align: center }
figcaption i { width: 0.8rem; height: 0.8rem; border: 1px solid var(--edge); border-radius: 50%; background: var(--fill) }
figcaption .band { width: 1.4rem; height: 0.5rem; border-radius: 0; background: #f0a468 }
figcaption .ring { border: 2px solid var(--ink) }

/* With no room for margins, they're cropped off, and the notes go under the map. */
@media screen {
  @container (width < 46rem) {
    svg { width: 166%; max-width: none; margin-left: -33% }
    .leader { display: none }
    .figure, .urgent, .post-number { font-size: 17px }
    .notes { display: grid; grid-template-columns: repeat(auto-fill, minmax(9.5rem, 1fr)); gap: 0 1rem }
    .notes li { position: static; width: auto; margin-top: 0.8rem; font-size: 0.82rem }
  }
}
