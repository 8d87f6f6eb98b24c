.tray {
  position: relative;
  container-type: inline-size;
  --fossil-line: #f6e6c8;
  --ghost-fill: #ffffff0a;
  padding: 0.5rem 0.75rem 0.4rem;
  color: #c9b9a4;
  background: radial-gradient(70% 90% at 50% 40%, #43362e, #251d19);
  border-radius: var(--radius);
}

/* The buttons lie over the outline, each above its own fifth of the bone. */
.outline { position: relative; max-width: 28rem; margin: auto; padding-bottom: 2.3rem; }
.portions { position: absolute; inset: 0 1.55%; display: grid; grid-template-columns: repeat(5, minmax(0, 1fr)); }

.portion {
  display: flex;
  align-items: end;
  justify-content: center;
  height: 100%;
  padding: 0 0.15rem 0.35rem;
  font-size: 0.78rem;
  line-height: 1.15;
  color: inherit;
  text-align: center;
  white-space: normal;
  border-radius: 0;
  background: none;
  box-shadow: inset 0 -1px #ffffff30;
  cursor: pointer;
}

.portion + .portion { border-inline-start: 1px dotted #ffffff2e; }
.portion:hover { background: #ffffff12; }
.portion:focus-visible { outline: 2px solid var(--amber); }
.portion[aria-pressed="true"] { color: var(--amber); box-shadow: inset 0 -3px var(--amber); }

.tray-hint { display: flex; flex-wrap: wrap; justify-content: center; align-items: baseline; gap: 0 0.6rem; margin: 0.4rem 0 0; font-size: 0.8rem; }
.tray-hint button { color: var(--amber); font-size: inherit; }
.no-bone { display: grid; place-content: center; min-height: 15.4rem; margin: 0; text-align: center; }

.locator { position: absolute; top: 0.5rem; right: 0.4rem; width: calc(50cqw - 12.5rem); max-width: 13rem; fill: #6b584b; }
.located { fill: var(--amber); stroke: var(--amber); stroke-width: 1.5; vector-effect: non-scaling-stroke; }

@container (max-width: 33rem) { .locator { display: none; } }
@container (max-width: 24rem) { .portion { padding-inline: 0; font-size: 0.66rem; } }
