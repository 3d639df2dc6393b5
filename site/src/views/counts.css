dl { display: grid; grid-template-columns: auto 1fr; gap: 0.15rem 1rem; align-items: baseline; margin: 0.5rem 0 0; }
dl div { display: contents; }
dt { margin: 0; color: var(--school, var(--neither)); font-weight: 600; }
dd { margin: 0; color: var(--muted-foreground); font-variant-numeric: tabular-nums; }
dd strong { color: var(--foreground); font-size: 1.15rem; }
