.mounts { display: grid; gap: 0.7rem; --fossil: #ecd9b4; }
.preamble { margin: 0; color: var(--muted-foreground); }
.sideless { --fossil: #7fb8c9; }
.proof { --fossil: #f07a3e; }

/* A specimen of unknown side keeps that color as its edge. */
.part { --fossil-line: #251d19; cursor: pointer; }
.part.proof.sideless { --fossil-line: #7fb8c9; stroke-width: 2; }
.part:hover { --fossil: white; }

.legend { display: flex; flex-wrap: wrap; gap: 0.2rem 1.2rem; margin: 0; padding: 0; list-style: none; font-size: 0.87rem; }
.legend li { display: flex; align-items: center; gap: 0.4rem; margin: 0; }
.legend li::before { content: ""; width: 0.8rem; height: 0.8rem; border: 1px solid #0005; border-radius: 3px; background: var(--fossil); }

.mount { padding: 0.7rem 1rem; color: #f3e8d6; background: #251d19; border: 1px solid var(--border); border-radius: var(--radius); }
.mount header { display: flex; justify-content: space-between; align-items: baseline; }
.genus { font-style: italic; color: var(--amber); overflow-wrap: anywhere; }
.mount small, figcaption { font: 0.85rem var(--font-sans); color: #c9b9a4; }
.mount .link { font-size: 0.87rem; color: var(--amber); text-align: start; white-space: normal; }

.flanks { display: grid; grid-template-columns: repeat(auto-fit, minmax(min(17rem, 100%), 1fr)); gap: 0.5rem; }
figure { position: relative; margin: 0; }
figure svg { display: block; width: 100%; mask-image: linear-gradient(to right, black 86%, transparent); }
figcaption { position: absolute; bottom: 0; left: 0; margin: 0; }
[data-side="right"] svg { scale: -1 1; }
[data-side="right"] figcaption { left: auto; right: 0; }
.body { fill: #473930; }
.absent { fill: #2f2520; }

.parts { columns: 18rem; margin: 0.7rem 0 0; padding: 0.5rem 0 0; list-style: none; border-top: 1px solid #ffffff22; }
