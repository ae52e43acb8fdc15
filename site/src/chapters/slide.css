.close-up { --keys-height: 9.5rem; display: grid; gap: 1.25rem 2rem; align-items: end; }

@media (min-width: 52rem) {
  .close-up { grid-template-columns: 3fr 2fr; }
}
