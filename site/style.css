@import "stet/look";

@palette { color: #a8481f; gray: warm }

:root {
  --font-heading: "Iowan Old Style", "Palatino Linotype", Palatino, Georgia, serif;
  --font-size: 15px;
  --gutter: max(1rem, 2vw, (100vw - 1500px) / 2);
  --paper: light-dark(#f6f0e6, #191411);
  --sheet: light-dark(#fffdf8, #231c18);
  --wash: light-dark(#fbeadb, #3a261b);
  --amber: #ffd489;
  --fossil: #d3b585;
  --fossil-line: light-dark(#5c4127, #f0dcb8);
  --ghost-fill: #8a72500f;
  --ghost-line: #9c8a72;
}

.workspace :is(h2, h3):not(dialog *) { margin: 0; }
h1, h2, h3 { font-family: var(--font-heading); letter-spacing: 0; }
.page { min-height: 100dvh; background: var(--paper); }

/* The page's top is a dusk sky over the layers of the quarry. */
.masthead {
  padding: 0.6rem var(--gutter) 0;
  color: #fff6e8;
  background:
    radial-gradient(60% 130% at 78% 118%, #ffd98f, #f09a4ecc 38%, transparent 78%),
    linear-gradient(#33243a, #7a3a32 75%, #934528);
  border-bottom: 7px solid #21150f;
  box-shadow: 0 3px #6b4027, 0 5px #c9a172;
}

.title-bar { display: flex; align-items: center; gap: 0.25rem; }
.title-bar > button { color: inherit; }
.title-bar > button:hover, .title-bar > button[aria-expanded="true"] { background: #ffffff22; }
.title-bar h1 { margin: 0 auto 0 0; font-size: 1.15rem; font-weight: 600; }

.unreadable { align-items: center; margin: 1.2rem var(--gutter) 0; }

.workspace {
  display: grid;
  grid-template-columns: minmax(0, 1fr) 20.5rem;
  align-items: start;
  gap: 1.5rem;
  padding: 0.9rem var(--gutter) 2rem;
}

.screen-bar { display: flex; flex-wrap: wrap; align-items: center; gap: 0.25rem; margin-bottom: 0.5rem; }
.screen-bar [role="tablist"] { margin: 0; border: 0; box-shadow: none; }
.workspace [role="tabpanel"] { padding: 0; }
.news { flex: 1; margin: 0 0.5rem; font-size: 0.87rem; text-align: end; color: var(--muted-foreground); }

@media (max-width: 760px) {
  .screen-bar [role="tablist"] { flex: 1 0 auto; gap: 0.7rem; }
  .news { order: 1; flex-basis: 100%; margin: 0; text-align: start; }
  .title-bar { margin-bottom: 0.6rem; }
  .title-bar > button { padding-inline: 0.5rem; font-size: 0.87rem; }
}

@media (max-width: 350px) {
  .screen-bar [role="tablist"] { gap: 0.5rem; }
  .screen-bar [role="tab"] { font-size: 0.85rem; }
}

@media (max-width: 1100px) {
  .workspace { grid-template-columns: minmax(0, 1fr); }
}

/* Bones are drawn in several files, so their paint is here. */
.bone { display: block; width: 100%; overflow: visible; }
.bone path, .fossil path { vector-effect: non-scaling-stroke; stroke-linejoin: round; }
.ghost-bone { fill: var(--ghost-fill); stroke: var(--ghost-line); stroke-dasharray: 3 2; }
.fossil { fill: var(--fossil); stroke: var(--fossil-line); }
.fossil.marked { fill: #e2622b; }
.fossil .hollow { fill: #3a200d; fill-opacity: 0.2; stroke: none; }
