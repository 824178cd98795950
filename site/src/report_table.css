.report { margin: 0.5rem 0 0.7rem; white-space: nowrap }
.report :global(tr:has(.high)) { --row-background: var(--high-wash) }
.report :global(td) { height: auto; padding-block: 0.4rem }
.high { color: #7d2206; font-weight: 700 }
.word { font-weight: inherit; white-space: nowrap }

/* All ten columns have to fit at the narrowest width that isn't shown as cards.
   The padding at a cell's start stays, since a card draws its label there. */
@media screen {
  .report :global(:is(th, td)) { padding-inline-end: 0 }
  .report :global(td) { white-space: normal }

  /* A touch screen has larger text, which only the cards have room for. They end at this width. */
  @container (min-width: 48rem) {
    .report :global(td) { font-size: 0.875rem }
    .report :global(th) { font-size: 0.8125rem }
  }
}

@media print {
  .report :global(:is(th, td)) { padding: 0.3rem; font-size: 0.72rem }
}
