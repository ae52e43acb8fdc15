#twelve { --keys-height: 6rem; }
#twenty-four { --keys-height: 4rem; border-top: 1px solid #a8874d; }

.outcome { display: flex; flex-wrap: wrap; align-items: center; gap: 0.6rem 1.5rem; margin-top: 0.9rem; }
.outcome > div { flex: 1 1 20rem; }
.steps { color: var(--haze); }
