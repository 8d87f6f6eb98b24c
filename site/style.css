@import "stet/look";

@palette { color: #a8481f; gray: warm }

:root {
  --font-heading: "Iowan Old Style", "Palatino Linotype", Palatino, Georgia, serif;
  --font-size: 15px;
  --gutter: max(1rem, 2vw, (100vw - 1500px) / 2);
  --paper: light-dark(#f6f0e6, #191411);
  --sheet: light-dark(#fffdf8, #231c18);
  --amber: #ffd489;
}

body { background: var(--paper); }

/* The page's top is a dusk sky over the layers of the quarry. */
.masthead {
  padding: 0.6rem var(--gutter) 0;
  color: #fff6e8;
  background:
    radial-gradient(60% 130% at 78% 118%, #ffd98f, #f09a4ecc 38%, transparent 78%),
    linear-gradient(#33243a, #7a3a32 75%, #934528);
  border-bottom: 7px solid #21150f;
  box-shadow: 0 3px #6b4027, 0 5px #c9a172;
}

.title-bar { display: flex; align-items: center; gap: 0.25rem; }
.title-bar h1 { margin: 0 auto 0 0; font-size: 1.15rem; font-weight: 600; }
