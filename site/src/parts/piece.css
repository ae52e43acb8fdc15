.piece { display: grid; flex: 1; grid-template-columns: minmax(0, 1fr); gap: 0.5rem; min-width: 0; break-inside: avoid; }
.piece-title { font: 1.1rem/1.35 var(--font-serif); }
footer { display: flex; flex-wrap: wrap; align-items: center; justify-content: space-between; gap: 0.5rem 1rem; }
.worst, small { color: var(--haze); }

.fingering { display: grid; grid-template-columns: repeat(8, minmax(0, 1fr)); gap: 3px; margin: 0; padding: 0; }
li { display: grid; justify-items: center; gap: 2px; margin: 0; padding-block: 0.3rem; border-radius: 5px; background: var(--night); line-height: 1.25; white-space: nowrap; }
li b { color: var(--brass); }
kbd { padding: 0 0.25rem; border: 1px solid; border-radius: 3px; background: none; box-shadow: none; color: var(--steel); font: 0.8rem/1.4 var(--font-sans); }
.lit { background: var(--secondary); outline: 2px solid #fff6dd; box-shadow: 0 0 14px 2px #fff6dd90; }

@media screen and (max-width: 40rem) {
  .fingering { grid-template-columns: repeat(4, minmax(0, 1fr)); }
}
