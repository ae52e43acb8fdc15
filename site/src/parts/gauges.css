.gauges { display: grid; grid-template-columns: 2.6rem repeat(8, minmax(0, 1fr)); }
.axis, .dial { position: relative; height: 11rem; }
.axis span { position: absolute; right: 0.5rem; translate: 0 50%; font-size: 0.75rem; color: var(--haze); }

.gauge { --tone: var(--brass); display: grid; line-height: 1.25; text-align: center; }
.gauge small { color: var(--haze); }
.gauge.beyond { --tone: var(--coral); }
.gauge.beyond :is(b, small) { color: var(--coral); }

.dial { margin-bottom: 0.4rem; background: linear-gradient(var(--steel) 0 0) center / 100% 1px no-repeat, var(--deep-night); }
.band { position: absolute; top: 50%; width: 100%; translate: 0 -50%; border-block: 1px dashed #8ec5f570; background: #8ec5f522; }
.stem { position: absolute; left: calc(50% - 1px); width: 2px; background: var(--tone); }
.tip { position: absolute; left: 50%; width: 12px; height: 12px; translate: -50% 50%; border-radius: 50%; background: var(--tone); }

/* The shape changes too, for a reader who can't tell the colors apart. */
.beyond .tip { border-radius: 1px; rotate: 45deg; }

.lit .dial { background-color: #1c2e41; }
.sounded { position: absolute; inset-inline: 15%; height: 4px; translate: 0 50%; border-radius: 2px; background: #fff6dd; box-shadow: 0 0 14px 4px #fff6dd90; }
