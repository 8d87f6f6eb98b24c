.prose { display: block; white-space: normal; overflow-wrap: anywhere; }
.genus { display: block; max-width: 11rem; white-space: normal; overflow-wrap: break-word; }

.catalog {
  --background: var(--sheet);
  padding: 0.8rem 1rem;
  background: var(--sheet);
  border: 1px solid var(--border);
  border-radius: var(--radius);
}
