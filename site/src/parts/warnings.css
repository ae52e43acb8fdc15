.caution { color: var(--coral); }
