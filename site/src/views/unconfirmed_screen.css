.children { display: grid; gap: 0.75rem; padding: 0; list-style: none; outline: none; }
.children:empty { display: none; }
li { display: grid; grid-template-columns: 6.5rem minmax(0, 1fr) auto; gap: 0.75rem 1.5rem; align-items: center; margin: 0; break-inside: avoid; }
p { margin: 0; overflow-wrap: anywhere; }
.alert { margin-block: 1rem; }
.about { display: grid; gap: 0.25rem; }
.row { --gap: 0.1rem 0.75rem; align-items: baseline; }
.name { color: inherit; font: 600 1.3rem var(--font-heading); text-decoration-color: var(--border); }

.unseen { color: var(--double); font-size: 0.75rem; line-height: 1.2; text-align: center; }
.unseen strong { display: block; font: 600 2.3rem / 1.1 var(--font-heading); }
.found { color: var(--done); font-size: 1.6rem; text-align: center; }

@media (max-width: 44rem) {
  li { grid-template-columns: 4rem minmax(0, 1fr); column-gap: 0.9rem; }
  li > button { grid-column: 1 / -1; }
}
@media print { li > button { display: none; } }
