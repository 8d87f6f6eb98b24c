.specimen {
  display: grid;
  grid-template-columns: 5.6rem minmax(0, 1fr) auto;
  grid-template-areas: "bone number length" "bone genus genus" "bone kind kind";
  align-items: center;
  gap: 0 0.7rem;
  width: 100%;
  padding: 0.15rem 0.25rem;
  line-height: 1.25;
  text-align: start;
  overflow-wrap: anywhere;
}

.specimen:hover { background: var(--wash); }
.specimen :global(.bone) { grid-area: bone; }
.specimen small { color: var(--muted-foreground); }
.specimen .genus { grid-area: genus; font-style: italic; color: inherit; }
.kind { grid-area: kind; }
.length { grid-area: length; }
