@import "stet/look";

@palette { color: #f2c75c; gray: cool }

/* It's always night here. Each view's own styles are in the .css file beside it, and
   src/app.css fits the stage and its cards to the window. */
:root {
  --font-heading: "Iowan Old Style", "Palatino Linotype", Palatino, Georgia, "Liberation Serif", serif;
  --font-size: 15px;
  --radius: 10px;
  --night: #12152e;
  --panel: #1d2246;
  --line: #383f73;
  --faint: #aab2dd;
  --gold: #f2c75c;
  --paper: #fbf3df;
  --ink: #2b1d33;
  --faint-ink: #6b5a60;
}

body { background: var(--night); }
h1, h2, h3, p { margin: 0; }
button.small:not(.primary) { background: #2d3466; }
button.small:not(.primary):hover { background: #3c4485; }
h1, h2, h3 { font-family: var(--font-heading); letter-spacing: 0; }

main { margin: 0 auto; max-width: 1240px; padding: 0 clamp(10px, 2vw, 24px) 48px; }
main > section > h2 { color: var(--gold); font-size: 1.8rem; font-style: italic; }

.masthead { align-items: center; display: flex; flex-wrap: wrap; gap: 6px 16px; padding: 14px 0; }
.masthead h1 { color: var(--gold); font-size: clamp(1.5rem, 3vw, 2.1rem); font-style: italic; }
.rank { color: var(--faint); }
.masthead a { color: var(--gold); }
.rank b { color: var(--paper); }
.options { display: flex; gap: 8px; margin-left: auto; }
.options button.small[aria-pressed="true"] { background: var(--paper); color: var(--ink); }
.bad-save { color: #ff9d94; padding-bottom: 12px; }

dialog.paper { background: var(--paper); color: var(--ink); width: min(420px, 100vw - 24px); }

.eyebrow { color: #a3302c; font-size: 0.7rem; font-weight: 700; letter-spacing: 0.13em; text-transform: uppercase; }
.code { font-weight: 700; letter-spacing: 0.18em; }
.portrait { display: block; height: auto; width: 100%; }
.weaves { position: absolute; }

@media (prefers-reduced-motion: reduce) {
  * { animation: none !important; transition: none !important; }
}
