.record { display: grid; gap: 0.15rem; padding: 0.8rem 1rem; }
.record small { color: var(--school); font-weight: 700; }
.columns { --gap: 1rem; }
