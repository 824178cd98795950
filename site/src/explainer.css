.explainer { container-type: inline-size; display: grid; grid-template-columns: minmax(0, 1fr); gap: 1.6rem }

header { display: grid; gap: 0.6rem }

.kicker { font: 700 0.72rem var(--font-sans); letter-spacing: 0.09em; text-transform: uppercase; color: var(--soft-ink) }

h1 {
  font: 700 clamp(1.7rem, 4.3cqw, 2.7rem) / 1.08 var(--font-heading);
  letter-spacing: -0.015em;
  text-wrap: balance;
}

.subhead { font: 700 clamp(1.2rem, 2.5cqw, 1.5rem) / 1.2 var(--font-heading) }

.dateline { font-size: 0.95rem; font-weight: 700 }

.summary { max-width: 56rem; font: 1.1rem/1.42 var(--font-heading); color: #443e36 }

.verdict, .urgent {
  margin-right: 0.2rem;
  padding: 0.2rem 0.45rem;
  background: var(--high);
  color: #fff;
  font: 700 0.7rem var(--font-sans);
  letter-spacing: 0.07em;
  text-transform: uppercase;
  vertical-align: 0.12rem;
}

.verdict.bounded { background: var(--low) }
.urgent { background: var(--urgent) }

.panel { display: grid; grid-template-columns: minmax(0, 1fr); gap: 0.3rem; padding-top: 0.7rem; border-top: 1px solid var(--ink) }
.panel h2 { font: 700 1.35rem var(--font-heading) }
.panel > p { font-size: 0.9rem; color: var(--soft-ink) }
