.sound-bar {
  position: fixed;
  top: 0.75rem;
  right: 0.75rem;
  z-index: 10;
  display: flex;
  align-items: center;
  gap: 0.75rem;
  height: 2.75rem;
  padding-inline: 0.9rem;
  border: 1px solid var(--hairline);
  border-radius: 2rem;
  background: var(--deep-night);
  color: var(--ivory);
  box-shadow: 0 2px 10px #0004;
}

@media (max-width: 56rem) {
  .sound-bar { top: auto; bottom: 0.75rem; }
}

@media print {
  .sound-bar { display: none; }
}
