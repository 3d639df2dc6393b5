.closed-days { --gap: 0.6rem; padding-top: 1rem; border-top: 1px solid var(--border); }
h2 { font: 600 1.1rem var(--font-heading); }
h2, p, ul { margin: 0; }
.closed-day, .alert { min-width: 0; overflow-wrap: anywhere; }
.closed-day small { white-space: normal; }
li button { flex: none; }
form { display: flex; flex-flow: row wrap; gap: 0.75rem; align-items: end; max-width: none; }
form label { flex: 1 1 9rem; }
form button { align-self: end; }
