.book { display: grid; gap: 6px; grid-template-columns: minmax(0, 1fr); padding-top: 28px; }
.tally, small { color: var(--faint); }
.book :global([role="tabpanel"]) { min-height: 230px; padding-top: 8px; }

.locked {
  border: 1px dashed var(--line);
  border-radius: 12px;
  color: var(--faint);
  font: italic 1.25rem var(--font-heading);
  padding: 80px 24px;
  text-align: center;
}

.tiles {
  display: grid;
  gap: 10px;
  grid-template-columns: repeat(auto-fill, minmax(clamp(104px, 14vw, 136px), 1fr));
  list-style: none;
  margin: 0;
  padding: 0;

  /* This gives the tiles a layer of their own, so that they aren't repainted with each frame of the
     swing. Naming transform would too, but it shifts them by part of a pixel. */
  will-change: opacity;
}
.tiles li { display: grid; margin: 0; }

.tile {
  align-content: start;
  border-radius: 10px;
  display: grid;
  gap: 2px;
  grid-template-columns: minmax(0, 1fr);
  overflow: hidden;
  padding: 0 0 10px;
  text-align: center;
  transition: translate 0.15s;
}
.tile:enabled:hover { translate: 0 -3px; }
.tile b { font: 700 1rem / 1.15 var(--font-heading); padding: 6px 4px 0; }
.found { background: var(--panel); }
.missing { border: 1px dashed var(--line); color: var(--faint); }
.offer { color: var(--gold); }

.close-up { display: grid; gap: 8px; }
