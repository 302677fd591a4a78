.workbench {
  align-content: space-between;
  background: var(--panel);
  border-radius: 14px;
  display: grid;
  gap: 14px;
  padding: 16px 18px;
}
header { align-items: baseline; display: flex; justify-content: space-between; }
h2 { font-size: 1.3rem; }
p { color: var(--faint); font-variant-numeric: tabular-nums; }
.alarmed { color: #ff9d94; font-weight: 700; }

.slots { container-type: inline-size; display: flex; gap: 3px; list-style: none; margin: 0; padding: 0; }
.slots li { display: grid; flex: 1; gap: 2px; margin: 0; min-width: 0; text-align: center; }
.slots small { color: var(--faint); font-size: min(11px, 3.3cqw); white-space: nowrap; }
.slots b { border: 1px dashed #6770ad; border-radius: 7px; color: #7fd6ac; font-size: 1.15rem; height: 36px; line-height: 34px; }
.slots .done b { background: var(--paper); border-color: transparent; color: var(--ink); }

.tape {
  clip-path: polygon(0 24%, 96% 0, 100% 50%, 96% 100%, 0 76%);
  display: flex;
  height: 32px;
}
.tape span { box-shadow: inset -2px 0 var(--panel); flex-basis: 0; min-width: 0; }
.tape .tuck {
  background-image: repeating-linear-gradient(135deg, #0009 0 4px, #0007 4px 8px);
  box-shadow: none;
  color: #fff;
  font-size: 12px;
  line-height: 32px;
  text-align: center;
}
.lengths { font-size: 0.85rem; margin-top: 6px; text-align: center; }

.scales { align-items: center; display: grid; grid-template-columns: 1fr 160px 1fr; text-align: center; }
.scales b { color: var(--paper); display: block; font-size: 1.15rem; }
.scales svg { overflow: visible; }
.beam { fill: var(--faint); transition: rotate 0.5s cubic-bezier(0.3, 1.8, 0.5, 1); }
.weight { fill: var(--gold); }
