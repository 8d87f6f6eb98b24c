.scene {
  display: grid;
  grid-template-columns: auto minmax(0, 1fr);
  align-items: end;
  gap: 0 2.5rem;
}

.verdict { padding-bottom: 0.9rem; min-width: 19rem; }
.verdict p { margin: 0; }
.count { font: 1.7rem/1 var(--font-heading); white-space: nowrap; }
.count strong { font-size: 3.6rem; font-weight: 600; color: var(--amber); }
.progress { padding-top: 0.35rem; font-size: 0.875rem; max-width: 28rem; overflow-wrap: anywhere; }

.herd { display: block; width: 100%; height: 6.5rem; }
.animal { fill: #21150f; transition: translate 0.6s, scale 0.6s; animation: arrive 0.8s; }
.animal:nth-child(even) { fill: #4d2a1c; }

/* The genera lie in the ground that the herd walks on. */
.figures {
  display: flex;
  flex-wrap: wrap;
  align-items: baseline;
  gap: 0.3rem 0.4rem;
  max-height: 60dvh;
  margin: 0 calc(-1 * var(--gutter));
  padding: 0.55rem var(--gutter) 0.2rem;
  overflow-y: auto;
  list-style: none;
  background: #21150f;
}

.figures li { min-width: 0; margin: 0; }
.figures button { padding: 0.15rem 0.65rem; color: inherit; text-align: start; white-space: normal; overflow-wrap: anywhere; border: 1px solid #ffffff44; border-radius: 1rem; }
.figures button:hover { background: #ffffff22; }
.figures b { color: var(--amber); }
.figures button[aria-pressed="true"] { color: #21150f; background: var(--amber); }
.figures [aria-pressed="true"] b { color: inherit; }
.rest { padding-inline: 0.4rem; }

@keyframes arrive { from { opacity: 0; } }
@media (prefers-reduced-motion: reduce) { .animal { transition: none; } }

@media (max-width: 760px) {
  .scene { grid-template-columns: minmax(0, 1fr); }
  .verdict { padding-bottom: 0; min-width: 0; }
  .herd { height: 3.25rem; }
}
