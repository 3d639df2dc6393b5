.account h2 { margin: 0; color: var(--school); font: 600 1.35rem var(--font-heading); }
.account p { margin: 0.15rem 0 0; }
.account dl { display: grid; gap: 0.35rem; margin: 1rem 0 0; }
.account dl div { display: flex; gap: 1rem; align-items: baseline; justify-content: space-between; }
.account dt { margin: 0; color: inherit; font-size: inherit; font-weight: inherit; }
.account dd { margin: 0; font-variant-numeric: tabular-nums; }
.total { margin-top: 0.25rem; padding-top: 0.4rem; border-top: 3px double var(--muted-foreground); font-weight: 600; }
.total dd { color: var(--school); font: 600 2rem var(--font-heading); }
