.stage {
  border-radius: 14px 14px 0 0;
  cursor: pointer;
  display: block;
  overflow: hidden;
  padding: 0;
  touch-action: manipulation;
  -webkit-tap-highlight-color: transparent;
  -webkit-touch-callout: none;
  -webkit-user-select: none;
  user-select: none;
  width: 100%;
}
.stage:focus-visible { outline: 2px solid var(--faint); outline-offset: 0; }

.stage svg { display: block; height: auto; max-height: var(--stage-height, max(260px, 100svh - 170px)); width: 100%; }

.theater { align-self: start; background: var(--panel); border-radius: 14px; }
.prompt { align-items: center; display: flex; gap: 12px; min-height: 68px; padding: 4px 18px; }
.advice { color: var(--paper); flex: 1; font: clamp(1rem, 1.7vw, 1.25rem) / 1.2 var(--font-heading); }

/* The result stands beside the tie, or across it where there's no room. Presses go through it. */
.proscenium { container-type: inline-size; position: relative; }
.proscenium .result {
  animation: deal 0.4s 0.25s cubic-bezier(0.3, 1.5, 0.5, 1) backwards;
  box-shadow: 0 8px 28px #12152e88;
  inset: auto 4% 4% auto;
  pointer-events: none;
  position: absolute;
  rotate: 2deg;
  width: 260px;
}
@container (max-width: 600px) {
  .proscenium .result { grid-template-columns: 112px 1fr; inset: auto 8px 8px; rotate: none; width: auto; }
}
@media (max-height: 640px) {
  .proscenium .result { grid-template-columns: 112px 1fr; rotate: none; width: auto; }
}

/* An evening in a small window, as in style.css. */
@media (width < 860px), (height < 600px) {
  :global(.out) .prompt { gap: 8px; padding-inline: 10px; }
  :global(.out) .advice { font-size: 1rem; }
  :global(.out) .proscenium .result { grid-template-columns: 84px 1fr; rotate: none; width: auto; }
}

@keyframes deal { from { opacity: 0; scale: 0.7; } }

.floating { animation: float 3s ease-in-out infinite alternate; }
@keyframes float { to { transform: translateY(7px); } }
