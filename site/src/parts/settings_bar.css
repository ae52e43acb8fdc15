.tolerance { flex: 1 1 12rem; gap: 0.4rem; }

/* The look's track spreads out from the thumb, and ends only where the input clips it, which would
   cut the focus ring too. So this one is a background, between the thumb's two last positions. */
.slider {
  --thumb: 1rem;
  width: 100%;
  height: 2.25rem;
  overflow: visible;
  appearance: none;
  background: linear-gradient(90deg, var(--ring) var(--filled), var(--input) 0) center / calc(100% - var(--thumb)) 2px no-repeat;
  forced-color-adjust: none;
}

.slider::-moz-range-track { background: none; }
.slider::-moz-range-progress { background: none; }
.slider::-webkit-slider-thumb { width: var(--thumb); height: var(--thumb); border-image: none; background: var(--ring); }
.slider::-moz-range-thumb { width: var(--thumb); height: var(--thumb); border: 0; border-radius: 50%; background: var(--ring); }
