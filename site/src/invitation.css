.invitation {
  align-content: center;
  background: var(--paper);
  border-radius: 14px;
  color: var(--ink);
  display: grid;
  gap: 6px;
  outline: 3px double #c9a14a;
  outline-offset: -11px;
  padding: 28px 26px 20px;
  text-align: center;
}
h2 { font-size: 1.9rem; font-style: italic; line-height: 1.1; }
.terms, small { color: var(--faint-ink); }

ul { list-style: none; margin: 10px 0 0; padding: 0; text-align: left; }
li { align-items: center; border-top: 1px solid #e3d5b0; display: flex; gap: 12px; margin: 0; padding: 11px 0; }
li p { flex: 1; font-weight: 600; line-height: 1.3; }
small { display: block; font-weight: 400; }

.tick {
  border: 2px solid #b9a67a;
  border-radius: 50%;
  display: grid;
  flex: none;
  height: 26px;
  place-items: center;
  width: 26px;
}
.met .tick { background: #247553; border-color: #247553; color: #fff; }
