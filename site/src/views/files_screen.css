.format { --gap: 0.5rem; align-content: start; }
.format h3, .format p { margin: 0; }
.format code { width: fit-content; }
