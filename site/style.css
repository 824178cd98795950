@import "stet/look";

@palette { color: #1f6f68; gray: warm; buttons: ink }

/* The page stays light, like newsprint, since it's read outdoors. */
:root {
  --radius: 4px;
  --font-sans: "Helvetica Neue", Helvetica, Arial, sans-serif;
  --font-heading: "Iowan Old Style", Charter, Georgia, "Times New Roman", serif;
  --paper: #faf6ee;
  --ink: #211e1a;
  --soft-ink: #655d52;
  --rule: #ddd4c3;
  --gas: #e8681c;
  --high: #bd3b12;
  --high-wash: #fdf0e6;
  --urgent: #8c1010;
  --low: #1f6f68;
  --low-wash: #d8ebe6;
  --water: #2b69ad;
}

/* A status has the same colors in the form, the drawings and the report. */
[data-status="unread"] { --fill: #fff; --edge: #9a9183; --on-fill: var(--soft-ink) }
[data-status="skipped"] { --fill: #6f685f; --edge: #6f685f; --on-fill: #fff }
[data-status="flooded"] { --fill: var(--water); --edge: var(--water); --on-fill: #fff }
[data-status="high"] { --fill: var(--high); --edge: var(--high); --on-fill: #fff }
[data-status="unchecked"] { --fill: var(--low-wash); --edge: var(--low); --on-fill: #154f4a }
[data-status="sound_low"] { --fill: var(--low); --edge: var(--low); --on-fill: #fff }

body { background: var(--paper); color: var(--ink) }

h1, h2, h3, p, figure { margin: 0 }

.page { max-width: 92rem; margin: 0 auto; padding: 0 clamp(0.75rem, 2.5vw, 2rem) 4rem; background: none }

.masthead {
  display: flex;
  flex-wrap: wrap;
  gap: 0.25rem 1rem;
  align-items: center;
  justify-content: space-between;
  padding: 0.7rem 0;
  border-bottom: 3px double var(--ink);
}

.masthead .title { display: flex; flex-wrap: wrap; gap: 0 0.8rem; align-items: baseline; font: 700 1.45rem var(--font-heading) }
.masthead small { font: 0.8rem var(--font-sans); color: var(--soft-ink) }

.row > button:not(.ghost) { border: 1px solid var(--ink); background: #fff }

.example-notice, .not-erased, .old-round { padding: 0.5rem 0.8rem; background: #ffeeb8; font-size: 0.88rem }
.storage-warning { padding: 0.5rem 0.8rem; background: var(--high); color: #fff; font-size: 0.88rem }

#call-alert, #next-step { scroll-margin-block: 0.5rem }

main {
  display: grid;
  grid-template-columns: minmax(0, 1fr);
  gap: 1.5rem 2.5rem;
  align-items: start;
  padding-top: 1.25rem;
}

@media screen and (min-width: 56rem) {
  main { grid-template-columns: 23rem minmax(0, 1fr) }
}

@media print {
  :root { --paper: #fff; print-color-adjust: exact }
  .screen-only, .viewer button { display: none !important }
  .page { padding: 0 }
  .panel, figure { break-inside: avoid }
}
