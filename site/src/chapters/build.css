.group-0 { --tone: #62d0bd; }
.group-1 { --tone: #c9a5f7; }
.group-2 { --tone: #b9d779; }

.drawing { position: relative; container-type: inline-size; padding-top: 1.75rem; }

.outline {
  position: absolute;
  top: 0;
  display: flex;
  align-items: start;
  justify-content: center;
  height: calc(7rem + var(--headroom));
  padding-top: 0.3rem;
  border-radius: 14px;
  background: color-mix(in srgb, var(--tone), transparent 88%);
  color: var(--tone);
  font: italic 1.15rem var(--font-serif);
}

/* A name that's wider than its outline has to stand out from the borders that it crosses. */
.outline span { z-index: 1; text-shadow: 0 0 3px var(--night), 0 0 3px var(--night); }

/* The border breaks at the row of tags, so that it can't strike through one. */
.outline::before {
  content: "";
  position: absolute;
  inset: 0;
  border: 1px solid;
  border-radius: inherit;
  mask-image: linear-gradient(#000 2rem, transparent 2.4rem 4.3rem, #000 4.7rem);
}

.panels { grid-template-columns: repeat(auto-fit, minmax(14rem, 1fr)); }
.panel { gap: 0.25rem; }
h3 { display: flex; justify-content: space-between; font: 1.2rem/1.4 var(--font-serif); color: var(--tone); }
.steps { color: var(--haze); }
