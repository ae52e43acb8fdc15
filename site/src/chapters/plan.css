.add { border: 0; background: var(--ivory); color: var(--deep-night); font-weight: 600; }
.set, .summary { display: grid; grid-template-columns: minmax(0, 1fr); gap: 1rem; }
.full { color: var(--coral); }

.pieces > :global(li) { align-items: start; padding: 0.75rem 0.75rem 0.75rem 0.25rem; border: 0; border-radius: 10px; background: var(--deep-night); color: inherit; }
.pieces .buttons { gap: 0.4rem; }

/* Unlike a figure's other parts, the set can run over several printed pages. */
:global(.figure) > .set { break-inside: auto; }

/* When a grid does that, Chromium can print it on top of what comes next. */
@media print {
  :global(#plan :is(.figure, .set, .pieces, .setups, .setup)) { display: block; }
  :global(#plan :is(.figure, .set, .pieces, .setups, .setup) > :not(:last-child)) { margin-bottom: 0.75rem; }
}
