.evidence { display: grid; gap: 0.5rem; align-content: start; }
.evidence h2 { font-size: 1.2rem; line-height: 1.4rem; padding-block: 0.5rem; overflow-wrap: anywhere; outline: none; }
.evidence p { margin: 0; font-size: 0.87rem; overflow-wrap: anywhere; }

.group, .cited {
  padding: 0.7rem 0.8rem 0.5rem;
  background: var(--sheet);
  border: 1px solid var(--border);
  border-radius: var(--radius);
}

:is(.group, .cited) h3 { display: flex; justify-content: space-between; align-items: baseline; font-size: 1.05rem; }
.group h3 small { font: 0.85rem var(--font-sans); letter-spacing: 0; color: var(--muted-foreground); }
:is(.group, .cited) .why { padding-top: 0.2rem; color: var(--muted-foreground); }
:is(.group, .cited) ul { margin: 0.3rem 0 0; padding: 0; list-style: none; }
:is(.group, .cited) li { margin: 0; }

.plus { text-align: center; font-style: italic; color: var(--muted-foreground); }
.sufficiency { padding-top: 0.3rem; color: var(--muted-foreground); }

.case { margin: 0; padding: 0 0 0 0.6rem; border: 0; border-inline-start: 2px solid var(--primary); border-radius: 0; }
.case > summary { padding: 0.25rem 0; font-weight: 600; overflow-wrap: anywhere; }
.case > :not(summary) { margin-top: 0.5rem; }

.apart { display: grid; gap: 0.4rem; padding-inline-start: 0.6rem; border-inline-start: 2px solid var(--ghost-line); }
.apart > h3 { font-size: 1rem; overflow-wrap: anywhere; }
