.group-0 { --tone: #62d0bd; }
.group-1 { --tone: #c9a5f7; }
.group-2 { --tone: #b9d779; }

.drawing { position: relative; padding-top: 1.75rem; }

.outline {
  position: absolute;
  top: 0;
  height: 7rem;
  padding-top: 0.3rem;
  border: 1px solid var(--tone);
  border-radius: 14px;
  background: color-mix(in srgb, var(--tone), transparent 88%);
  color: var(--tone);
  font: italic 1.15rem var(--font-serif);
  text-align: center;
}

.panels { grid-template-columns: repeat(auto-fit, minmax(14rem, 1fr)); }
.panel { gap: 0.25rem; }
h3 { display: flex; justify-content: space-between; font: 1.2rem/1.4 var(--font-serif); color: var(--tone); }
.steps { color: var(--haze); }
