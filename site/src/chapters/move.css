.handle {
  --thumb: 26px;
  position: absolute;
  left: -1rem;
  width: var(--thumb);
  min-width: 0;
  height: calc(var(--reach) + var(--thumb));
  margin: 0 0 calc(var(--thumb) / -2);
  padding: 0;
  overflow: visible;
  appearance: none;
  background: linear-gradient(#f2bb5560 0 0) center / 2px calc(100% - var(--thumb)) no-repeat;
  writing-mode: vertical-lr;
  direction: rtl;
  cursor: ns-resize;
}

.handle::-webkit-slider-runnable-track { width: var(--thumb); height: auto; background: none; }
.handle::-moz-range-track { background: none; }
.handle::-webkit-slider-thumb { appearance: none; width: var(--thumb); height: var(--thumb); margin: 0; border: 0; border-radius: 50%; background: var(--bead); box-shadow: 0 0 0 4px #f2bb5530; }
.handle::-moz-range-thumb { width: var(--thumb); height: var(--thumb); border: 0; border-radius: 50%; background: var(--bead); }

/* A finger that misses the bead scrolls the page, even if it lands on the faint track. A click
   there still reaches the input itself, except on a phone. */
.handle::-webkit-slider-runnable-track { pointer-events: none; }
.handle::-webkit-slider-thumb { pointer-events: auto; touch-action: pinch-zoom; }
.handle::-moz-range-thumb { pointer-events: auto; touch-action: pinch-zoom; }

@media (pointer: coarse) {
  .handle { pointer-events: none; }
}

.two-octaves { --note-thickness: 5px; }

ol { display: grid; grid-template-columns: repeat(auto-fill, minmax(3.2rem, 1fr)); gap: 3px; margin: 0 0 0.4rem; padding: 0; }
li { display: grid; margin: 0; padding-block: 0.25rem; border-radius: 5px; background: var(--night); line-height: 1.25; text-align: center; white-space: nowrap; }
li small { font-size: 0.68rem; color: var(--haze); }
.changed, .changed small { background: var(--coral); color: var(--deep-night); }
