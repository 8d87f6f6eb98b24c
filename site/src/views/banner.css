.scene {
  display: grid;
  grid-template-columns: auto minmax(0, 1fr);
  align-items: end;
  gap: 0 2.5rem;
}

.verdict { padding-bottom: 0.9rem; min-width: 19rem; }
.verdict p { margin: 0; }
.count { font: 1.7rem/1 var(--font-heading); white-space: nowrap; }
.count strong { font-size: 3.6rem; font-weight: 600; color: var(--amber); }
.progress { padding-top: 0.35rem; font-size: 0.875rem; max-width: 28rem; overflow-wrap: anywhere; }

.herd { display: block; width: 100%; height: 6.5rem; }
.animal { fill: #21150f; transition: translate 0.6s, scale 0.6s; animation: arrive 0.8s; }
.animal:nth-child(even) { fill: #4d2a1c; }

@keyframes arrive { from { opacity: 0; } }
@media (prefers-reduced-motion: reduce) { .animal { transition: none; } }

@media (max-width: 760px) {
  .scene { grid-template-columns: minmax(0, 1fr); }
  .verdict { padding-bottom: 0; min-width: 0; }
  .herd { height: 3.25rem; }
}
