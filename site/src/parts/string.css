.string {
  --grip: 40px;
  position: relative;
  z-index: 1;
  container-type: inline-size;
  height: calc(4rem + var(--headroom));
  border-bottom: 2px solid #a8874d;
  user-select: none;
}

.bead {
  --size: 14px;
  position: absolute;
  top: calc(100% + 1px);
  width: var(--size);
  height: var(--size);
  translate: -50% -50%;
  border-radius: 50%;
  background: var(--brass);
  pointer-events: none;
  transition: box-shadow 0.15s;
}

.tag {
  position: absolute;
  bottom: calc(50% + 21px + var(--headroom));
  left: 50%;
  translate: -50%;
  display: grid;
  justify-items: center;
  font-size: 0.95rem;
  line-height: 1.2;
  white-space: nowrap;
}

.tag small { font-size: 0.8em; color: var(--haze); }

polyline { fill: none; vector-effect: non-scaling-stroke; }
.leaders { position: absolute; bottom: 0; width: 100%; height: calc(20px + var(--headroom)); stroke: var(--haze); }

/* A thumb's center stops half a thumb short of each end, so the slider is one thumb longer than
   its reach. Neighbors' sliders overlap, so only their thumbs take the pointer. Close thumbs
   overlap too, so each is cut off halfway to the note below. */
.grip {
  position: absolute;
  top: calc(100% - 21px);
  width: calc(var(--reach) + var(--grip));
  min-width: 0;
  max-width: none;
  height: 44px;
  margin: 0 0 0 calc(var(--grip) / -2);
  padding: 0;
  appearance: none;
  background: none;
  outline: 0;
  box-shadow: none;
  clip-path: inset(0 0 0 calc(var(--grip) / 2 + var(--halfway)));
  pointer-events: none;
}

.grip:only-of-type { pointer-events: auto; cursor: pointer; }
.grip::-webkit-slider-runnable-track { height: 44px; background: none; }
.grip::-moz-range-track { background: none; }
.grip::-webkit-slider-thumb { appearance: none; width: var(--grip); height: 44px; margin: 0; border: 0; opacity: 0; pointer-events: auto; cursor: ew-resize; }
.grip::-moz-range-thumb { width: var(--grip); height: 44px; border: 0; opacity: 0; pointer-events: auto; cursor: ew-resize; }

.grip + .bead {
  --size: 26px;
  background: var(--bead);
  box-shadow: 0 0 0 4px #f2bb5530;
}

.grip:hover + .bead { box-shadow: 0 0 0 7px #f2bb5548; }
.string .bead.lit { background: #fff6dd; box-shadow: 0 0 0 7px #f2bb5570, 0 0 26px 10px #f2bb5590; }
.grip:focus-visible + .bead { outline: 2px solid var(--ivory); outline-offset: 3px; }

.threads { display: block; width: 100%; height: calc(4rem + var(--headroom)); overflow: visible; }
.threads circle { fill: var(--brass); }
.threads polyline { stroke: #5d748c; stroke-width: 1.5; }
.threads polyline.bent { stroke: var(--coral); }

.threads text {
  fill: var(--coral);
  stroke: var(--night);
  stroke-width: 8;
  stroke-linejoin: round;
  paint-order: stroke;
  font-size: 0.85rem;
  text-anchor: middle;
  dominant-baseline: middle;
}

@media (max-width: 40rem) {
  .string { --grip: 26px; }
  .bead { --size: 10px; }
  .grip + .bead { --size: 20px; }
  .tag, .threads text { font-size: 0.75rem; }
}

@media (forced-colors: active) {
  .bead { border: 2px solid; }
}
