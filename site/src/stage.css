.stage {
  border-radius: 14px 14px 0 0;
  cursor: pointer;
  display: block;
  overflow: hidden;
  padding: 0;
  touch-action: manipulation;
  -webkit-tap-highlight-color: transparent;
  -webkit-touch-callout: none;
  -webkit-user-select: none;
  user-select: none;
  width: 100%;
}
.stage:focus-visible { outline: 2px solid var(--faint); outline-offset: 0; }

.stage svg { display: block; height: auto; max-height: max(260px, 100svh - 170px); width: 100%; }

.theater { background: var(--panel); border-radius: 14px; display: grid; grid-template-rows: auto 1fr; }
.prompt { align-items: center; display: flex; gap: 12px; min-height: 68px; padding: 4px 18px; }
.advice { color: var(--paper); flex: 1; font: clamp(1rem, 1.7vw, 1.25rem) / 1.2 var(--font-heading); }
