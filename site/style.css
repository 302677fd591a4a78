@import "stet/look";

@palette { color: #f2c75c; gray: cool }

/* It's always night here. Each view's own styles are in the .css file beside it. */
:root {
  --font-heading: "Iowan Old Style", "Palatino Linotype", Palatino, Georgia, "Liberation Serif", serif;
  --font-size: 15px;
  --radius: 10px;
  --night: #12152e;
  --panel: #1d2246;
  --line: #383f73;
  --faint: #aab2dd;
  --gold: #f2c75c;
  --paper: #fbf3df;
  --ink: #2b1d33;
  --faint-ink: #6b5a60;
}

body { background: var(--night); }
h1, h2, h3 { font-family: var(--font-heading); letter-spacing: 0; }

main { margin: 0 auto; max-width: 1240px; padding: 0 clamp(10px, 2vw, 24px) 48px; }
.weaves { position: absolute; }

@media (prefers-reduced-motion: reduce) {
  * { animation: none !important; transition: none !important; }
}
