/* The figures' colors become ink and paper. */
.sheet {
  --night: #fff;
  --deep-night: #fff;
  --hairline: #999;
  --haze: #333;
  --brass: #000;
  --steel: #000;
  --coral: #000;
  --foreground: #000;
  --muted-foreground: #333;
  background: #fff;
  color: #000;
}

.sheet :global(:is(p, h3)) { margin: 0; }
h2 { margin: 1.25rem 0 0.5rem; break-after: avoid; }
.sheet :global(.piece) { gap: 0; margin-bottom: 0.75rem; }
.sheet :global(.setup) { border: 1px solid var(--hairline); break-inside: avoid; }
.sheet :global(.setups) { margin-block: 0.5rem; break-before: avoid; break-after: avoid; }
.sheet :global(:is(th, td)) { height: auto; padding-block: 0.2rem; }

@media screen {
  .sheet { display: none; }
}

/* While the sheet is there, it comes first, and is all that's printed. */
@media print {
  :global(html:has(.sheet)), :global(body:has(.sheet)) { background: #fff; color-scheme: light; }
  :global(.sheet ~ *) { display: none; }
}
