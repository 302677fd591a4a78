.evenings { display: grid; gap: 6px; padding-top: 28px; }
.story { padding-top: 4px; }
.terms, .story, small, .unwon { color: var(--faint); }

ul { display: grid; gap: 10px; grid-template-columns: repeat(2, minmax(0, 1fr)); list-style: none; margin: 6px 0 0; padding: 0; }
@media (min-width: 560px) { ul { grid-template-columns: repeat(3, minmax(0, 1fr)); } }
@media (min-width: 1060px) { ul { grid-template-columns: repeat(6, minmax(0, 1fr)); } }

li {
  align-items: center;
  background: var(--panel);
  border-radius: 10px;
  display: flex;
  flex-direction: column;
  gap: 4px;
  margin: 0;
  padding: 12px 6px;
  text-align: center;
}
li > :last-child { margin-top: auto; }
li > svg { height: 66px; }
.best { color: var(--faint); font-size: 0.8rem; }
h3 { font-size: 1.1rem; line-height: 1.15; }
.unwon { background: none; border: 1px dashed var(--line); }
.unmet { font-size: 0.85rem; padding: 4px 0; }
