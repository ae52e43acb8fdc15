.roll {
  --names: 3rem;
  position: relative;
  height: 27rem;
  overflow: clip;
  border-radius: 8px;
  user-select: none;
}

.stripe {
  position: absolute;
  inset-inline: 0;
  background: linear-gradient(#ffffff14 0 0) center / 100% 1px no-repeat, #1c2e41;
}

.stripe.black { background-color: var(--deep-night); }

.stripe span {
  display: grid;
  place-content: center;
  width: var(--names);
  height: 100%;
  border-top: 1px solid #0004;
  background: var(--ivory);
  color: #4d463c;
  font-size: 0.7rem;
  line-height: 1;
}

.stripe.black span { background: #05080c; color: var(--haze); }
.stripe.lit span { background: var(--steel); color: var(--deep-night); }

.plot { position: absolute; inset: 0 0.5rem 0 calc(var(--names) + 1.4rem); }
.slot { position: absolute; height: 100%; }
.slot.lit { background: #ffffff14; }
.slot > * { position: absolute; inset-inline: 1px; }
.slot > :is(.note, .keyed, .ghost-note) { translate: 0 50%; }

.note { height: var(--note-thickness, 8px); border-radius: 4px; background: var(--brass); }
.keyed { height: 2px; background: var(--steel); }
.gap { background: var(--coral); opacity: 0.6; }
.ghost-note { height: var(--note-thickness, 8px); border: 1px dashed #f2bb5590; border-radius: 4px; }
.note.lit { background: #fff6dd; box-shadow: 0 0 16px 6px #f2bb55b0; }
.keyed.lit { height: 4px; box-shadow: 0 0 14px 5px #8ec5f5b0; }

/* roll_names.stet finds room for the names, and knows these sizes. A name stands out from any
   outline that it crosses. */
.name {
  z-index: 1;
  font-size: 0.8rem;
  line-height: 1.2;
  text-align: center;
  text-shadow: 0 0 2px var(--night), 0 0 2px var(--night), 0 0 3px var(--night);
  white-space: nowrap;
}

.name.usual { inset-inline: 50% auto; translate: -50% -5px; }
.name.over { inset-inline: 2px auto; min-width: calc(100% - 4px); translate: 0 -7px; }
.name.under { inset-inline: auto 2px; min-width: calc(100% - 4px); translate: 0 calc(100% + 7px); }
.slot > .pointer { inset-inline: 50% auto; height: 6px; border-left: 1px solid; translate: -50% -2px; }
.slot > .pointer.under { translate: -50% 8px; }

.legend { display: flex; flex-wrap: wrap; gap: 0.25rem 1.5rem; margin: -0.6rem 0 0; padding: 0; color: var(--haze); }
.legend li { display: flex; align-items: center; gap: 0.5rem; margin: 0; }
.legend i { width: 1.5rem; }
.legend .gap { height: 10px; }

@media (max-width: 40rem) {
  .roll { --names: 2rem; }
  .name { font-size: 0.6rem; }
}

/* On paper a shadow is a smudge, and a faint outline is lost. */
@media print {
  .name { text-shadow: none; }
  .ghost-note { border-color: var(--brass); }
}
