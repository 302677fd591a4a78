/* app.css sets the variables that go by the window's size. */
.stage {
  border-radius: 14px 14px 0 0;
  cursor: pointer;
  display: block;
  overflow: hidden;
  padding: 0;
  touch-action: manipulation;
  -webkit-tap-highlight-color: transparent;
  -webkit-touch-callout: none;
  -webkit-user-select: none;
  user-select: none;
  width: 100%;
}
.stage:focus-visible { outline: 2px solid var(--faint); outline-offset: 0; }

.stage svg { display: block; height: auto; max-height: var(--stage-height); width: 100%; }

.theater { align-self: start; background: var(--panel); border-radius: 14px; }
.prompt { align-items: center; display: flex; gap: var(--prompt-gap, 12px); min-height: 68px; padding: 4px var(--prompt-padding, 18px); }
.advice { color: var(--paper); flex: 1; font: var(--advice-size, clamp(1rem, 1.7vw, 1.25rem)) / 1.2 var(--font-heading); }

/* The result lies across the foot of the stage. On a wide stage it keeps to the corner, and on one
   that's also tall it stands up beside the tie. Presses go through it. */
.proscenium { container: var(--stage-shape) / inline-size; position: relative; }
.proscenium .result {
  animation: deal 0.4s 0.25s cubic-bezier(0.3, 1.5, 0.5, 1) backwards;
  box-shadow: 0 8px 28px #12152e88;
  grid-template-columns: var(--result-picture, 112px) 1fr;
  inset: auto 8px 8px;
  pointer-events: none;
  position: absolute;
}
@container (width > 600px) {
  .proscenium .result { inset: auto 4% 4% auto; }
}
@container tall (width > 600px) {
  .proscenium .result { grid-template-columns: none; rotate: 2deg; width: 260px; }
}

@keyframes deal { from { opacity: 0; scale: 0.7; } }

.floating { animation: float 3s ease-in-out infinite alternate; }
@keyframes float { to { transform: translateY(7px); } }
