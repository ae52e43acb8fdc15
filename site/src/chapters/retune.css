.crowded { color: var(--coral); }
