.tolerance { flex: 1 1 12rem; gap: 0.4rem; }
.tolerance input { width: 100%; height: 2.25rem; overflow: visible; }
.crowded { color: var(--coral); }
