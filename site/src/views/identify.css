.bench {
  display: grid;
  gap: 0.7rem;
  padding: 0.8rem 1rem;
  background: var(--sheet);
  border: 1px solid var(--border);
  border-radius: var(--radius);
  outline: none;
}

.finished { display: grid; place-content: center; justify-items: center; gap: 0.75rem; min-height: 22rem; text-align: center; }
.finished p { margin: 0; color: var(--muted-foreground); }
