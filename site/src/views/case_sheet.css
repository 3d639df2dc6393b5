.details { display: grid; grid-template-columns: minmax(0, 1fr) 21rem; gap: 1.25rem 2.5rem; align-items: start; }
.details .stack { gap: 0.6rem; }
@media (max-width: 80rem) { .details { grid-template-columns: minmax(0, 1fr); } }

.counted-periods { display: grid; gap: 0.3rem; margin: 0; padding: 0; list-style: none; }
.counted-periods strong { margin-inline-end: 0.5rem; color: var(--school); }
.note { margin: 0; color: var(--muted-foreground); overflow-wrap: anywhere; }
