.add { border: 0; background: var(--ivory); color: var(--deep-night); font-weight: 600; }
.set, .summary { display: grid; grid-template-columns: minmax(0, 1fr); gap: 1rem; }
.full { color: var(--coral); }

.pieces > :global(li) { align-items: start; padding: 0.75rem 0.75rem 0.75rem 0.25rem; border: 0; border-radius: 10px; background: var(--deep-night); color: inherit; }
.pieces .buttons { gap: 0.4rem; }
