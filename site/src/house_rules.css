.house-rules { padding-top: 36px; }
h3 { color: var(--gold); font-size: 1.4rem; font-style: italic; margin-top: 28px; }
dl { display: grid; gap: 20px; grid-template-columns: repeat(auto-fit, minmax(200px, 1fr)); margin: 12px 0 0; }
h3 + dl { grid-template-columns: repeat(auto-fit, minmax(min(300px, 100%), 1fr)); }
dl > div { border-top: 1px solid var(--line); display: block; padding-top: 10px; }
dt { color: var(--paper); font: 700 1.15rem var(--font-heading); }
dd { color: var(--faint); margin: 4px 0 0; }
