p.signature { font-style: italic; color: var(--rubric); }

footer {
  max-width: 43.5rem;
  margin: 0 auto;
  padding: 4rem 1.25rem 5rem;
  background: url(/star.svg) top center / 2.5rem no-repeat;
  color: var(--muted-foreground);
  line-height: 1.6;
}
