@import "stet/look";

@palette { color: #f2c75c; gray: cool }

/* It's always night here. Each view's own styles are in the .css file beside it. */
:root {
  --font-heading: "Iowan Old Style", "Palatino Linotype", Palatino, Georgia, "Liberation Serif", serif;
  --font-size: 15px;
  --radius: 10px;
  --night: #12152e;
  --panel: #1d2246;
  --line: #383f73;
  --faint: #aab2dd;
  --gold: #f2c75c;
  --paper: #fbf3df;
  --ink: #2b1d33;
  --faint-ink: #6b5a60;
}

body { background: var(--night); }
h1, h2, h3, p { margin: 0; }
button.small:not(.primary) { background: #2d3466; }
button.small:not(.primary):hover { background: #3c4485; }
h1, h2, h3 { font-family: var(--font-heading); letter-spacing: 0; }

main { margin: 0 auto; max-width: 1240px; padding: 0 clamp(10px, 2vw, 24px) 48px; }
main > section > h2 { color: var(--gold); font-size: 1.8rem; font-style: italic; }

.masthead { align-items: center; display: flex; flex-wrap: wrap; gap: 6px 16px; padding: 14px 0; }
.masthead h1 { color: var(--gold); font-size: clamp(1.5rem, 3vw, 2.1rem); font-style: italic; }
.rank { color: var(--faint); }
.masthead a { color: var(--gold); }
.rank b { color: var(--paper); }
.options { display: flex; gap: 8px; margin-left: auto; }
.options button.small[aria-pressed="true"] { background: var(--paper); color: var(--ink); }
.bad-save { color: #ff9d94; padding-bottom: 12px; }

.play { display: grid; gap: 16px; grid-template-columns: minmax(0, 1fr); }
.aside { display: grid; gap: 16px; grid-template-columns: minmax(0, 1fr); }
@media (min-width: 860px) {
  .play { grid-template-columns: minmax(0, 1fr) 390px; }
}

/* An evening has to fit the window while the page is at its top. So warnings go below it, and a
   notice moves from the foot of the window, where the request may be, to above the swing. */
main.out { display: flex; flex-direction: column; }
.out .play { order: -1; }
.out .bad-save { padding: 12px 0 0; }
.out ~ #notices { inset: 2px auto auto 10px; max-width: 296px; }

@media (min-width: 860px) and (min-height: 600px) {
  .out .masthead { order: -2; }
}

/* With less room, the masthead goes below too, and the stage takes the height that's left by the
   longest advice and reply. That's fixed, so the swing doesn't change size as the words change. */
@media (width < 860px), (height < 600px) {
  .out .play { --stage-height: max(200px, 100svh - 385px); gap: 6px; padding-top: 6px; }
}
@media (660px <= width < 860px) and (orientation: landscape), (min-width: 660px) and (height < 600px) {
  .out .play { --stage-height: max(200px, 100svh - 96px); grid-template-columns: minmax(0, 1fr) min(390px, 52%); }
}

dialog.paper { background: var(--paper); color: var(--ink); width: min(420px, 100vw - 24px); }

.eyebrow { color: #a3302c; font-size: 0.7rem; font-weight: 700; letter-spacing: 0.13em; text-transform: uppercase; }
.code { font-weight: 700; letter-spacing: 0.18em; }
.portrait { display: block; height: auto; width: 100%; }
.weaves { position: absolute; }

@media (prefers-reduced-motion: reduce) {
  * { animation: none !important; transition: none !important; }
}
