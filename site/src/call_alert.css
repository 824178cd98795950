.call-alert { display: grid; gap: 0.5rem; margin-bottom: 0.6rem; padding: 0.7rem 1.1rem 0.8rem; background: var(--urgent); color: #fff }

.order { display: flex; gap: 0.5rem; align-items: center; font: 700 1.25rem/1.2 var(--font-heading) }
.unanswered { font-size: 0.82rem }

ul { display: grid; gap: 0.2rem; margin: 0; padding: 0; list-style: none; font-size: 0.9rem; line-height: 1.3 }
li { margin: 0 }

.outcomes { display: grid; grid-template-columns: 1fr 1fr; gap: 0.5rem }
.outcomes button { min-height: 2.75rem; border: 0; background: #fff; color: var(--ink); font-weight: 700 }
.outcomes button:hover { background: #f0ebe0 }
.outcomes button:focus-visible { outline: 2px solid #fff; outline-offset: 2px }
