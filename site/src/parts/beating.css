header { display: flex; align-items: center; justify-content: space-between; gap: 0.5rem; }
.beating > svg { width: 100%; height: 3rem; }
polygon { fill: var(--coral); opacity: 0.85; }
