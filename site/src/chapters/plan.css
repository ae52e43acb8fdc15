.add { min-height: 2.5rem; border: 0; background: var(--ivory); color: var(--deep-night); font-weight: 600; }
.set, .summary, .piece { display: grid; grid-template-columns: minmax(0, 1fr); gap: 0.6rem; }
.full { color: var(--coral); }
