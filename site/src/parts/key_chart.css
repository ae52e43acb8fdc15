.key-chart {
  display: grid;
  grid-template: 1.6rem 1.4rem / max-content repeat(var(--pieces), minmax(0, 7rem));
  grid-auto-rows: 1.25rem;
  align-items: center;
  font-size: 0.8rem;
  line-height: 1;
  text-align: center;
  break-inside: avoid;
}

.edge { grid-column: 1; padding-right: 0.35rem; color: var(--haze); text-align: right; }
.key-name { color: var(--ivory); }
.piece-number { grid-row: 2; color: var(--haze); }
.guide { grid-column: 2 / -1; border-top: 1px solid #ffffff18; }

.run { align-self: stretch; margin-inline: 1px; padding-top: 0.4rem; border: 1px solid #5d748c; border-radius: 6px; background: #ffffff0a; }
.held { margin-inline: 2px; height: 0.9rem; background: #f2bb5526; }

.mark { justify-self: center; width: clamp(10px, 2.5vw, 13px); height: clamp(10px, 2.5vw, 13px); overflow: visible; fill: var(--brass); }
.untouched { fill: none; stroke: var(--steel); stroke-width: 1.3; }
.fought { stroke: var(--coral); stroke-width: 2.2; stroke-linecap: round; }

/* A fight is between two setups, so its cross stands on their border. */
.key-chart .fought { justify-self: start; translate: -50%; background: var(--night); }

.marks { display: flex; flex-wrap: wrap; gap: 0.25rem 1.25rem; margin: 0; padding: 0; color: var(--haze); }
.marks li { display: flex; align-items: center; gap: 0.4rem; margin: 0; }
.marks .run { align-self: center; width: 1.25rem; height: 1rem; border-radius: 4px; }
