.desk { display: grid; grid-template-columns: 19rem minmax(0, 1fr); max-width: none; padding: 0; }
aside { border-inline-end: 1px solid var(--border); background: var(--paper); }

@media screen and (min-width: 60rem) {
  .desk { height: calc(100dvh - var(--look-bars)); }
  aside, .sheet { overflow-y: auto; }
}

/* A narrow window has room for the queue or for a case. */
@media (max-width: 59.99rem) {
  .desk { display: block; }
  .desk.has-choice aside, .desk:not(.has-choice) .sheet { display: none; }
}

.welcome { margin: 0; padding: 1rem 1.35rem 0; color: var(--muted-foreground); font-size: 0.85rem; }
.back { display: inline-flex; gap: 0.3rem; align-items: center; margin: 0.75rem var(--sheet-margin) -0.5rem; }
@media (min-width: 60rem), print { .back { display: none; } }

.empty { margin-top: 12vh; }
.empty > :global(svg) { color: var(--done); font-size: 2.5rem; }

@media print {
  .desk { display: block; }
  aside { display: none; }
  .desk:not(.has-choice) .sheet { display: block; }
}
