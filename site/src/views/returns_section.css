.filed { margin-bottom: 1.25rem; }
.filed li, .summary { display: flex; flex-wrap: wrap; gap: 0.5rem 2rem; align-items: center; justify-content: space-between; }
.about { display: grid; flex: 1 1 16rem; gap: 0.1rem; overflow-wrap: anywhere; }
.next { grid-template-columns: minmax(0, 1fr); }
.next h3, .next p { margin: 0; }
form { display: flex; flex-flow: row wrap; gap: 0.75rem; align-items: end; max-width: 44rem; }
form label { flex: 1 1 11rem; }
.about a { width: fit-content; font-weight: 600; }
form button { align-self: end; }
.filed :global(.row) { flex: 0 0 13.5rem; }
