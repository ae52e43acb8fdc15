.play {
  --tone: var(--brass);
  min-height: 2.5rem;
  padding-inline: 1rem 1.15rem;
  border: 0;
  border-radius: 2rem;
  background: var(--tone);
  color: var(--deep-night);
  font-weight: 600;
}

.play.keyed { --tone: var(--steel); }
.play:hover { background: color-mix(in srgb, var(--tone), white 25%); }
.play[aria-pressed="true"] { box-shadow: 0 0 0 4px color-mix(in srgb, var(--tone), transparent 65%); }
.play :global(svg) { fill: currentColor; }
