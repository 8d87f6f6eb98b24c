.queue {
  position: absolute;
  inset: 0;
  display: block;
  overflow-y: auto;
  scrollbar-width: thin;
}

.queue section { margin-bottom: 0.8rem; }

.queue h3 {
  position: sticky;
  top: 0;
  z-index: 1;
  display: flex;
  justify-content: space-between;
  align-items: center;
  padding: 0.2rem 0.4rem;
  font-size: 1rem;
  background: var(--paper);
}

.queue .badge { font-family: var(--font-sans); }
.queue p { margin: 0 0.4rem 0.3rem; font-size: 0.8rem; line-height: 1.3; color: var(--muted-foreground); }
[data-prospect="would_raise"] h3 { color: var(--primary-text); }

.queued {
  display: grid;
  grid-template-columns: 3.4rem minmax(0, 1fr);
  align-items: center;
  gap: 0.55rem;
  width: 100%;
  height: 44px;
  padding: 0 0.4rem;
  font-size: 0.87rem;
  line-height: 1.2;
  text-align: start;
  border-radius: var(--radius);
}

.queued b, .queued small { display: block; overflow: hidden; white-space: nowrap; text-overflow: ellipsis; }
.queued small, .mystery { color: var(--muted-foreground); }
.queued:hover { background: var(--sheet); }
.queued[aria-current="true"] { background: var(--wash); box-shadow: inset 0 0 0 1px var(--primary); }
.mystery { font: 1.3rem var(--font-heading); text-align: center; }
