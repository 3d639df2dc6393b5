.school-totals { display: flex; gap: 0.5rem 2rem; margin: 0; }
.school-totals div { min-width: 7rem; }
.school-totals dt { margin: 0; overflow-wrap: anywhere; }
.school-totals dd { margin: 0; color: var(--school); font: 600 1.35rem var(--font-heading); font-variant-numeric: tabular-nums; }
.adjusted { color: var(--neither); font-weight: 700; }
