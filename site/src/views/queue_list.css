.queue { padding: 1.25rem 0.75rem 2rem; }

.tally { display: grid; gap: 0.4rem; padding-inline: 0.6rem; }
.tally p { margin: 0; color: var(--muted-foreground); }
.tally strong { color: var(--foreground); font: 600 1.25rem var(--font-heading); }
.tally progress { width: 100%; }

h2 {
  margin: 1.25rem 0.6rem 0.3rem;
  color: var(--muted-foreground);
  font: 600 0.72rem var(--font-sans);
  letter-spacing: 0.06em;
  text-transform: uppercase;
}

ul { margin: 0; padding: 0; list-style: none; }
li { margin: 0; }

a {
  display: grid;
  grid-template-columns: 1fr 4rem;
  column-gap: 0.5rem;
  align-items: center;
  padding: 0.4rem 0.6rem;
  border-radius: var(--radius);
  color: inherit;
  line-height: 1.35;
  text-decoration: none;
}
a:hover { background: var(--muted); }
a[aria-current] { background: var(--card); box-shadow: 0 0 0 1px var(--border), 0 1px 3px #0002; }

.name { font-weight: 600; overflow-wrap: anywhere; }
.detail { grid-column: 1; color: var(--muted-foreground); }
[data-group="open"] .detail { color: var(--finding, var(--muted-foreground)); }

.thumbnail { grid-area: 1 / 2 / 3; width: 100%; height: 1.2rem; }
.thumbnail path { stroke: var(--border); }
.thumbnail rect { fill: var(--school); }
