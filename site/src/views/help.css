.help { width: 48rem; max-width: calc(100vw - 2rem); }
.help header { display: flex; justify-content: space-between; align-items: center; }
.help h2 { font-size: 1.4rem; }
.lessons { display: grid; grid-template-columns: repeat(auto-fit, minmax(min(18rem, 100%), 1fr)); gap: 1rem 1.5rem; }
.lessons section { display: grid; grid-template-columns: 7rem 1fr; align-items: center; gap: 1rem; }
.lessons p { margin: 0.2rem 0 0; font-size: 0.9rem; }
.mirrored { scale: 1 -1; }
.young { scale: 0.5; }
.other-genus { --fossil: #8fb58a; }
.undetermined { --fossil: #bdb7ad; }
.keys { display: grid; grid-template-columns: repeat(auto-fill, minmax(12.5rem, 1fr)); gap: 0 2rem; font-size: 0.87rem; }
.help h2, .lessons h3 { margin: 0; }
