.choices { display: grid; gap: 0.4rem; }
.choices > div { display: flex; flex-wrap: wrap; gap: 0.3rem; }

.choices :global(button) {
  min-height: 2.25rem;
  padding-inline: 0.7rem;
  border: 1px solid var(--hairline);
  background: var(--deep-night);
  color: var(--ivory);
}

.choices :global(button:enabled:hover) { border-color: var(--haze); }
.choices :global(button[aria-pressed="true"]) { background: var(--ivory); color: var(--deep-night); }
select { min-height: 2.25rem; border-color: var(--hairline); background-color: var(--deep-night); color: var(--ivory); }

@media (max-width: 40rem) {
  .choices :global(button) { padding-inline: 0.55rem; font-size: 0.85rem; }
}
