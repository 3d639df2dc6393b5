.roll-note { margin: 0.2rem 0 0; overflow-wrap: anywhere; }
