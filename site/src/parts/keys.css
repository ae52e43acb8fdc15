.keys {
  position: relative;
  isolation: isolate;
  height: var(--keys-height, 7.5rem);
  overflow: hidden;
  border-top: 4px solid #8c2f2a;
  border-radius: 0 0 6px 6px;
  user-select: none;
}

.key {
  position: absolute;
  top: 0;
  height: 100%;
  display: flex;
  flex-direction: column;
  align-items: center;
  justify-content: end;
  gap: 0;
  min-width: 0;
  min-height: 0;
  padding: 0 0 0.2rem;
  border-inline: 1px solid var(--night);
  border-radius: 0 0 6px 6px;
  background: linear-gradient(#d5ccb9, var(--ivory) 18%);
  color: #4d463c;
  font-size: 0.8rem;
  white-space: nowrap;
  cursor: pointer;
}

.key.black {
  z-index: 1;
  height: 60%;
  border: 0;
  background: linear-gradient(#05080c, #252d38);
  box-shadow: 0 3px 4px #0007;
  color: var(--haze);
}

.even .key.black { height: 100%; border-inline: 1px solid var(--night); box-shadow: none; }
.key.quarter { background: #47657f; color: var(--ivory); }
.even .key { font-size: 0.7rem; }
.even .key:not(.used) { color: transparent; }

.key.used::before { content: ""; width: 0.55rem; height: 0.55rem; margin-bottom: 0.15rem; border-radius: 50%; background: #2f7dc4; }
.key:is(.black, .quarter).used::before { background: var(--steel); }
.key.lit, .key:active { background: var(--steel); color: var(--deep-night); }
.key:focus-visible { outline: 3px solid #2f7dc4; outline-offset: -4px; }

@media (max-width: 40rem) {
  .keys { height: 5.5rem; }
  .key { font-size: 0.65rem; }
  .keys.even { height: 3rem; }
  .even .key { font-size: 0; }
}
