.entry { display: flex; flex-wrap: wrap; align-items: baseline; gap: 0.1rem 0.75rem; }
.entry h2 { font-size: 1.45rem; overflow-wrap: anywhere; }
.width { margin-inline-start: auto; font-size: 0.87rem; color: var(--muted-foreground); }
.entry > button { font-size: 0.87rem; }
.note { flex-basis: 100%; margin: 0; font: italic 1.08rem/1.35 var(--font-heading); overflow-wrap: anywhere; }

.suggestions { display: grid; grid-template-columns: repeat(auto-fit, minmax(11rem, 1fr)); gap: 0.5rem; align-items: stretch; }
.suggestions p { display: flex; align-items: center; min-height: 3rem; margin: 0; }

.suggestion {
  display: grid;
  grid-template-columns: 3.6rem minmax(0, 1fr);
  align-items: center;
  gap: 0.55rem;
  min-height: 3rem;
  padding: 0.3rem 0.55rem;
  font-size: 0.87rem;
  line-height: 1.2;
  text-align: start;
  border: 1px solid var(--border);
  border-radius: var(--radius);
}

.suggestion small { display: block; color: var(--muted-foreground); }
.suggestion[aria-pressed="true"] { border-color: var(--primary); background: var(--wash); }

.decision { display: flex; flex-wrap: wrap; align-items: center; gap: 0.25rem; padding-top: 0.7rem; border-top: 1px solid var(--border); }
.forecast { flex: 1 1 11rem; margin: 0 0 0 0.5rem; font-size: 0.87rem; color: var(--muted-foreground); }
.forecast.rises { font-weight: 600; color: var(--primary-text); }
