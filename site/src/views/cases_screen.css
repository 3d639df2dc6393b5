.desk { display: grid; grid-template-columns: 19rem minmax(0, 1fr); max-width: none; padding: 0; }
aside { border-inline-end: 1px solid var(--border); background: var(--paper); }

@media screen and (min-width: 60rem) {
  .desk { height: calc(100dvh - var(--look-bars)); }
  aside, .sheet { overflow-y: auto; }
}

/* A narrow window has room for the queue or for a case. */
@media (max-width: 59.99rem) {
  .desk { display: block; }
  .desk.has-choice aside, .desk:not(.has-choice) .sheet { display: none; }
}
