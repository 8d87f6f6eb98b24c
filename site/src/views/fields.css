.fields { display: flex; flex-wrap: wrap; align-items: start; gap: 0.6rem 0.8rem; }
.fields > label, .field { display: grid; gap: 0.3rem; margin: 0; font-size: 0.87rem; font-weight: 500; }
.fields > label { flex: 1 1 7.5rem; max-width: 9rem; }
.midline { margin: 0; line-height: 2.3rem; font-weight: 400; color: var(--muted-foreground); }
.segmented button[aria-pressed="true"] { color: var(--primary-foreground); background: var(--primary); }

.size { flex: 1 1 12rem; gap: 0.15rem; }
.size > span { display: flex; justify-content: space-between; }
.size output { font-weight: 700; }
.size small { display: flex; flex-wrap: wrap; align-items: baseline; gap: 0 0.5rem; font-weight: 400; color: var(--muted-foreground); }
.size small button { font-size: inherit; }

.genus { flex: 1 1 100%; display: flex; flex-wrap: wrap; align-items: center; gap: 0.2rem 0.7rem; }
.genus label { margin: 0; font: inherit; }
.genus :global(input) { flex: 1 1 9rem; width: auto; min-width: 0; max-width: 14rem; margin: 0; }
.genus small { flex: 1 1 14rem; font-weight: 400; color: var(--muted-foreground); }
.genus small.refused { font-weight: 600; color: var(--primary-text); }
