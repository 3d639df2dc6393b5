@import "stet/look";

@palette { color: #28527a; gray: warm; buttons: ink }

:root {
  --font-heading: "Iowan Old Style", Charter, "Palatino Linotype", Georgia, "Liberation Serif", serif;
  --paper: light-dark(#f8f5ef, #1c1a17);

  /* Each school has one color throughout, and so do double claims and gaps. */
  --first: light-dark(#0f766e, #4cc9ba);
  --second: light-dark(#5b4bb7, #a99cf7);
  --double: light-dark(#be2f2a, #ff8f85);
  --gap: light-dark(#9a5b00, #f0b44c);
}

.side-first { --school: var(--first); }
.side-second { --school: var(--second); }
.finding-double_claim, .finding-overshared { --finding: var(--double); }
.finding-gap, .finding-no_show, .finding-wrong_dates { --finding: var(--gap); }

.brand { font: 600 1.15rem var(--font-heading); }
.brand rect { fill: var(--school); }
h1, h2 { letter-spacing: -0.01em; }
