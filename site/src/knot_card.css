.knot-card {
  align-items: center;
  background: var(--paper);
  border-radius: 12px;
  color: var(--ink);
  display: grid;
  gap: 10px;
  padding: 10px;
  text-align: center;
}
.frame { border-radius: 7px; overflow: hidden; }
.words { display: grid; gap: 1px; line-height: 1.3; }
h3 { font-size: 1.35rem; line-height: 1.1; }
.wraps, .sides { color: var(--faint-ink); font-size: 0.8rem; }
.verdict { font-size: 0.82rem; font-weight: 700; }
.stars { color: var(--gold); }
.words .stars { color: #b87d0a; font-size: 1.3rem; }
