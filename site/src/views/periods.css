.stack { gap: 0.5rem; }
.periods { display: grid; gap: 0.4rem; outline: none; container-type: inline-size; }

.period {
  display: grid;
  grid-template-columns: minmax(6rem, 1fr) 9.2rem auto 9.2rem 4.6rem auto;
  gap: 0.4rem;
  align-items: center;
}
.period strong { color: var(--school); overflow-wrap: anywhere; }
.period input { width: 100%; min-width: 0; }
.share input { text-align: end; }

@container (max-width: 34rem) {
  .period { grid-template-columns: minmax(0, 1fr) auto minmax(0, 1fr); margin-bottom: 0.5rem; }
  .period strong { grid-area: 1 / 1; }
  .share { grid-area: 1 / 3; width: 5rem; }
  .period button { grid-area: 1 / 3; justify-self: end; }
  .period > input, .period > .muted { grid-row: 2; }
}
