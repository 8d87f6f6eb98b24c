.identify { display: grid; grid-template-columns: 13.5rem minmax(0, 1fr); gap: 1rem; }

/* The queue is as tall as the bench, and scrolls within that. */
.queue-box { position: relative; }

@media (max-width: 760px) {
  .identify { grid-template-columns: minmax(0, 1fr); }
  .queue-box { order: 1; height: 16rem; }
}

.bench {
  display: grid;
  gap: 0.7rem;
  padding: 0.8rem 1rem;
  background: var(--sheet);
  border: 1px solid var(--border);
  border-radius: var(--radius);
  outline: none;
}

.finished { display: grid; place-content: center; justify-items: center; gap: 0.75rem; min-height: 22rem; text-align: center; }
.finished p { margin: 0; color: var(--muted-foreground); }
.finished .row { justify-content: center; }
