.field-form {
  display: grid;
  gap: 0.9rem;
  padding: 1.1rem;
  background: #fff;
  border: 1px solid var(--rule);
  border-top: 4px solid var(--ink);
}

.clipboard { box-shadow: 0 8px 24px -16px #4a3b2066 }

@media screen and (min-width: 56rem) {
  .clipboard { position: sticky; top: 1rem; max-height: calc(100dvh - 2rem); overflow-y: auto }
}

.strip { display: grid; grid-template-columns: repeat(6, 1fr); gap: 0.45rem }

.strip button {
  position: relative;
  height: 2.2rem;
  border: 1px solid var(--edge);
  border-radius: 1.1rem;
  background: var(--fill);
  color: var(--on-fill);
  font-weight: 700;
  text-align: center;
}

.strip button[aria-current] { box-shadow: 0 0 0 2px #fff, 0 0 0 4px var(--ink) }

.strip .has-question::after {
  content: "?";
  position: absolute;
  inset: -0.4rem -0.25rem auto auto;
  width: 1.1rem;
  border-radius: 50%;
  background: #ffcf4d;
  color: var(--ink);
  font-size: 0.75rem;
  line-height: 1.1rem;
}

h2 { font: 700 2rem/1.1 var(--font-heading) }
h2 small { font: italic 1rem var(--font-heading); letter-spacing: 0; color: var(--soft-ink) }

.steps { margin: 0; padding: 0; list-style: none; border-bottom: 1px solid var(--rule) }
.steps > li { margin: 0; padding: 0 0.7rem; border-top: 1px solid var(--rule) }
.steps > .follow-up { background: var(--high-wash) }

@media (prefers-reduced-motion: no-preference) {
  .follow-up { animation: grow 0.3s ease-out }
}

@keyframes grow {
  from { opacity: 0; translate: 0 -0.5rem }
}

.step { display: grid; grid-template-columns: 5.5rem 1fr auto; align-items: center; width: 100%; min-height: 2.6rem }
.step, .step:hover { background: none; color: var(--soft-ink) }
.step b { color: var(--ink) }
.answered:hover b { text-decoration: underline }

.held { padding-bottom: 0.85rem; font-size: 0.85rem; font-weight: 700; color: var(--high) }
.leaving { font-size: 0.85rem; color: var(--soft-ink) }
.offer { justify-self: start; min-height: 2.6rem; border: 1px solid var(--soft-ink); background: #fff }

.still-flooded { font-size: 0.85rem; color: var(--water) }

.set-aside { padding: 0.7rem; border: 1px dashed #9a9183; font-size: 0.82rem; color: var(--soft-ink) }
.set-aside .caution { margin-top: 0.5rem; color: var(--high) }
.set-aside ul { display: flex; flex-wrap: wrap; gap: 0.3rem; margin: 0.4rem 0 0; padding: 0; list-style: none }
.set-aside li { margin: 0; padding: 0.1rem 0.45rem; background: #f0ebe0 }

.next-stop { display: grid; gap: 0.7rem; outline: none }
.next-stop p { font: 1.1rem/1.35 var(--font-heading) }
.next-stop .primary { min-height: 3rem; font-size: 1rem }
.next-stop.search .primary { background: var(--high); border-color: var(--high) }
