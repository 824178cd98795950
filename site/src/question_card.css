.question { display: grid; gap: 0.55rem; padding: 0.85rem 0; outline: none }

h3 { font: 700 1.3rem/1.2 var(--font-heading) }

.hint { font-size: 0.85rem; color: var(--soft-ink) }
.complaint { font-size: 0.85rem; font-weight: 700; color: var(--high) }
.link { justify-self: start }

.choices { display: grid; grid-template-columns: 1fr 1fr; gap: 0.5rem }
.choices button { min-height: 3rem; border: 1px solid var(--ink); background: #fff; font-size: 0.95rem; font-weight: 700 }
.choices button:hover { background: #f0ebe0 }
.choices button:first-child:nth-last-child(odd) { grid-column: span 2 }
.choices button[aria-pressed="true"] { background: var(--ink); color: #fff }

.reading { display: grid; grid-template-columns: minmax(0, 1fr) auto; gap: 0.5rem; align-items: stretch }
.reading button { height: 100%; padding-inline: 1.1rem; font-size: 1rem }

/* The field looks like the display of a gas meter. */
.meter {
  display: flex;
  align-items: baseline;
  padding-right: 0.7rem;
  border: 1px solid var(--ink);
  border-radius: var(--radius);
  background: #e9eddc;
  white-space: nowrap;
}

.meter:focus-within { outline: 2px solid var(--ink) }

.meter input {
  width: 100%;
  height: 3.2rem;
  border: 0;
  outline: none;
  background: none;
  box-shadow: none;
  font: 700 1.8rem ui-monospace, Menlo, Consolas, monospace;
  text-align: right;
}
