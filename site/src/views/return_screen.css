.back { --gap: 0.35rem; width: fit-content; }
hgroup p { overflow-wrap: anywhere; }
.stack { grid-template-columns: minmax(0, 1fr); }
