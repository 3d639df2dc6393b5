@import "stet/look";
@import "./timeline.css";

@palette { color: #28527a; gray: warm; buttons: ink }

:root {
  --font-heading: "Iowan Old Style", Charter, "Palatino Linotype", Georgia, "Liberation Serif", serif;
  --paper: light-dark(#f8f5ef, #1c1a17);
  --sheet-margin: clamp(1rem, 2.5vw, 2rem);

  /* Each school has one color throughout, and so do double claims and gaps. */
  --first: light-dark(#0f766e, #4cc9ba);
  --second: light-dark(#5b4bb7, #a99cf7);
  --double: light-dark(#be2f2a, #ff8f85);
  --neither: light-dark(#9a5b00, #f0b44c);
  --done: light-dark(#24702f, #7fd68c);
}

.side-first { --school: var(--first); }
.side-second { --school: var(--second); }
.finding-double_claim, .finding-overshared { --finding: var(--double); }
.finding-possible_match, .finding-gap, .finding-no_show, .finding-wrong_dates, .finding-left_out { --finding: var(--neither); }

.brand { font: 600 1.15rem var(--font-heading); }
.brand rect { fill: var(--school); }
h1, h2 { letter-spacing: -0.01em; }
section > h2 { font: 600 1.3rem var(--font-heading); }
.alert { max-width: none; }

.shell > header { padding-inline: 1.35rem; }
.shell > header nav .badge { background: color-mix(in srgb, var(--foreground) 14%, var(--background)); color: var(--foreground); font-weight: 600; }
.shell > header nav .badge.danger { background: var(--double); color: var(--card); }
/* On a phone a count goes beside its icon, and grows away from it. */
@media (max-width: 59.99rem) { .shell > header nav .badge { inset-inline: calc(50% + 0.75rem) auto; margin-inline: 0; } }

/* A case and a question about a match are laid out alike. */
.case { display: flex; flex-direction: column; gap: 1rem; min-height: 100%; padding: 1.25rem var(--sheet-margin) 0; }
.case > * { flex: none; margin-block: 0; }
.case .title { display: flex; flex-wrap: wrap; gap: 0.25rem 0.75rem; align-items: center; }
.case h1 { margin: 0; font-size: 1.9rem; overflow-wrap: anywhere; }
.case .story { max-width: 70rem; margin: 0.35rem 0 0; }
.badge[class*="finding-"] {
  background: color-mix(in srgb, var(--finding, var(--muted-foreground)) 12%, transparent);
  color: var(--finding, var(--muted-foreground));
}
.case .earlier { gap: 0.4rem; }
.case h2 { margin: 0; font: 600 1.1rem var(--font-heading); }
.details { display: grid; grid-template-columns: minmax(0, 1fr) 21rem; gap: 1.25rem 2.5rem; align-items: start; }
.details :is(input, button) { scroll-margin-bottom: 5.5rem; }
.details .stack { gap: 0.6rem; }
@media (max-width: 80rem) { .details { grid-template-columns: minmax(0, 1fr); } }

/* The decision stays in view at the foot of the case, however far the rest is scrolled. */
.case > .verdict {
  position: sticky;
  bottom: 0;
  z-index: 5;
  display: flex;
  flex-wrap: wrap;
  gap: 0.5rem;
  align-items: center;
  min-height: 4.25rem;
  margin: auto calc(-1 * var(--sheet-margin)) 0;
  padding: 0.6rem var(--sheet-margin);
  border-top: 1px solid var(--border);
  background: var(--card);
  box-shadow: 0 -4px 14px #0000000d;
}
/* On a phone it sits on the bar of screens, whose height is that of both bars less the top one. */
@media (max-width: 59.99rem) { .case > .verdict { bottom: calc(var(--look-bars) - 3.25rem); } }
@media print { .case > .verdict { position: static; } }
.verdict > :first-child { flex: 1 1 12rem; }
.verdict p { margin: 0; font: 600 1.2rem / 1.25 var(--font-heading); }
@media (max-width: 40rem) { .verdict p { font-size: 1rem; } }
.verdict small { color: var(--muted-foreground); font-size: 0.72rem; font-weight: 600; letter-spacing: 0.06em; text-transform: uppercase; }
.verdict .primary { min-width: 8.5rem; }
.case > .verdict.refused { background: color-mix(in srgb, var(--double) 9%, var(--card)); color: var(--double); }
.case > .verdict.settled { background: color-mix(in srgb, var(--done) 10%, var(--card)); }
.verdict.settled small { color: var(--done); }

/* Toasts keep clear of the buttons at the foot of a case. */
.toasts { --toasts-inset: auto 1rem 8.5rem auto; }

/* A question about a file has a line for each child that it names. */
dialog p { white-space: pre-line; }
