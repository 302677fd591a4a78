.announcement { display: grid; gap: 12px; justify-items: center; text-align: center; }
h2 { font-size: 1.9rem; line-height: 1.1; }
.story { font: italic 1.2rem / 1.3 var(--font-heading); }
.perk { color: var(--faint-ink); }
.waiting { opacity: 0.5; }

.announcement > svg {
  background: repeating-conic-gradient(#28326b 0 10deg, #35418a 10deg 20deg);
  border-radius: 8px;
  width: 100%;
}
