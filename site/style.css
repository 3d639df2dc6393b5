@import "stet/look";
@import "./timeline.css";

@palette { color: #28527a; gray: warm; buttons: ink }

:root {
  --font-heading: "Iowan Old Style", Charter, "Palatino Linotype", Georgia, "Liberation Serif", serif;
  --paper: light-dark(#f8f5ef, #1c1a17);
  --sheet-margin: clamp(1rem, 2.5vw, 2rem);

  /* Each school has one color throughout, and so do double claims and gaps. */
  --first: light-dark(#0f766e, #4cc9ba);
  --second: light-dark(#5b4bb7, #a99cf7);
  --double: light-dark(#be2f2a, #ff8f85);
  --gap: light-dark(#9a5b00, #f0b44c);
}

.side-first { --school: var(--first); }
.side-second { --school: var(--second); }
.finding-double_claim, .finding-overshared { --finding: var(--double); }
.finding-gap, .finding-no_show, .finding-wrong_dates { --finding: var(--gap); }

.brand { font: 600 1.15rem var(--font-heading); }
.brand rect { fill: var(--school); }
h1, h2 { letter-spacing: -0.01em; }

/* A case and a question about a match are laid out alike. */
.case { display: flex; flex-direction: column; gap: 1rem; min-height: 100%; padding: 1.25rem var(--sheet-margin) 0; }
.case > * { flex: none; margin-block: 0; }
.case .title { display: flex; flex-wrap: wrap; gap: 0.25rem 0.75rem; align-items: center; }
.case h1 { margin: 0; font-size: 1.9rem; overflow-wrap: anywhere; }
.case .story { max-width: 58rem; margin: 0.35rem 0 0; }
.badge[class*="finding-"] {
  background: color-mix(in srgb, var(--finding, var(--muted-foreground)) 12%, transparent);
  color: var(--finding, var(--muted-foreground));
}
