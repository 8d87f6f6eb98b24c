.prose { display: block; white-space: normal; overflow-wrap: anywhere; }

.catalog {
  --background: var(--sheet);
  padding: 0.8rem 1rem;
  background: var(--sheet);
  border: 1px solid var(--border);
  border-radius: var(--radius);
}
