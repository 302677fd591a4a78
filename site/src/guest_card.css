.guest-card {
  align-content: space-between;
  background: var(--paper);
  border-radius: 14px;
  color: var(--ink);
  display: grid;
  gap: 8px;
  padding: clamp(10px, 1.4vw, 18px) clamp(14px, 1.4vw, 18px);
}
header { align-items: center; display: flex; gap: 12px; }
header > div { flex: 1; }
header button { color: var(--paper); }
.turn { color: var(--faint-ink); font-size: 0.85rem; line-height: 1.2; }
.clock { font-size: 2rem; font-variant-numeric: tabular-nums; font-weight: 700; line-height: 1; }
.hurried { color: #a3302c; }

.visit { display: grid; gap: 6px; }
h2 { font-size: clamp(1.1rem, 1.8vw, 1.5rem); line-height: 1; }
.host { background: var(--ink); border-radius: 7px; color: var(--gold); font: 700 0.75rem / 1 var(--font-sans); padding: 2px 7px; vertical-align: 0.15em; }
.speech { font: italic clamp(1rem, 1.5vw, 1.2rem) / 1.2 var(--font-heading); }
.pleased { color: #1b5e47; }
.refused { color: #a3302c; }

.request { display: flex; flex-wrap: wrap; gap: 4px; list-style: none; margin: 0; padding: 0; }
.request li { background: var(--gold); border-radius: 7px; font-weight: 700; margin: 0; padding: 3px 9px; }

/* These repeat the workbench, which this card can push out of sight. app.css says when it can't. */
.so-far, .readings { font-size: 0.9rem; line-height: 1.1; }
.so-far { display: var(--card-figures, block); }
.readings { display: var(--card-figures, flex); font-variant-numeric: tabular-nums; gap: 14px; }
.stirs { margin-left: auto; }
.alarmed { color: #a3302c; font-weight: 700; }

.worn { align-items: center; color: var(--faint-ink); display: flex; flex-wrap: wrap; font-size: 0.8rem; gap: 3px 10px; min-height: 22px; }
.keepsake { align-items: center; color: var(--ink); display: flex; gap: 4px; }
.keepsake span { border-radius: 4px; overflow: hidden; width: 22px; }
.keepsake b { letter-spacing: 0.08em; }
