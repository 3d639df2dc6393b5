.school { color: var(--school); font-weight: 600; }
