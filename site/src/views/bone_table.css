.bones {
  display: grid;
  grid-template-columns: minmax(0, 1fr);
  gap: 0.5rem;
  padding: 0.8rem 1rem;
  background: var(--sheet);
  border: 1px solid var(--border);
  border-radius: var(--radius);
}

.bones h2 { font-size: 1.2rem; overflow-wrap: anywhere; }
.method { margin: 0; font-size: 0.87rem; color: var(--muted-foreground); }

.bones :global(:is(th, tr:not(:hover, :has([aria-current="true"])) > td)) { background: none; }

/* The last row is the total. */
.bones :global(tbody tr:last-child) { font-weight: 600; }

.bones .link { font-size: inherit; text-align: start; white-space: normal; }
.bones :global(tr:has([aria-current="true"])) { --row-background: var(--wash); }

.bone-entries { max-width: 32rem; }
.bone-entries h3 { padding-block: 0.5rem; font-size: 1.05rem; outline: none; }
.bone-entries ul { margin: 0; padding: 0; list-style: none; }
.bone-entries li { margin: 0; padding-block: 0.15rem; }
.left-out { margin: 0 0 0 6.55rem; font-size: 0.8rem; color: var(--muted-foreground); overflow-wrap: anywhere; }

/* Six columns take all of a phone's width. */
@media (max-width: 520px) {
  .bones { margin-inline: calc(-1 * var(--gutter)); padding-inline: 0.7rem; border-inline: 0; border-radius: 0; }
  .bones :global(:is(th, td)) { min-width: 2.4rem; padding-inline: 0.4rem 0; font-size: 0.8rem; white-space: normal; }
  .bones :global(:is(th, td):first-child) { padding-inline-start: 0; }
}
