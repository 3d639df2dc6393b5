.folder { align-content: start; }
label input { color: var(--school); font: 600 1.25rem var(--font-heading); }
.files { display: grid; gap: 0.9rem; justify-items: stretch; padding: 1rem; border: 1px dashed var(--border); border-radius: var(--radius); text-align: start; }
.files:global(.dropping) { border-color: var(--school); background: color-mix(in srgb, var(--school) 8%, transparent); }

dl { display: grid; grid-template-columns: auto 1fr; gap: 0.5rem 1rem; margin: 0; }
.slot { display: contents; color: var(--muted-foreground); }
dt { display: flex; gap: 0.4rem; align-items: center; margin: 0; font-size: inherit; font-weight: 600; }
dd { margin: 0; }
.filled { color: var(--foreground); }
.filled dt { color: var(--school); }
.alert { margin: 0; overflow-wrap: anywhere; }
.remove { justify-self: start; align-self: start; }
