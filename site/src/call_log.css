.calls { margin: 0.2rem 0 0.7rem; padding: 0; list-style: none; font-size: 0.9rem; font-variant-numeric: tabular-nums }
.calls li { margin: 0; padding: 0.4rem 0; border-bottom: 1px solid var(--rule) }
