.counted-periods { display: grid; gap: 0.3rem; margin: 0; padding: 0; list-style: none; }
.counted-periods strong { margin-inline-end: 0.5rem; color: var(--school); }
.note { margin: 0; color: var(--muted-foreground); overflow-wrap: anywhere; }
