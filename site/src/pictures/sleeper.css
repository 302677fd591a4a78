.head { animation: nod 2.4s ease-in-out infinite alternate; }
.mouth { animation: snore 2.4s ease-in-out infinite alternate; transform-origin: 0 -56px; }
.brow { transition: transform 0.2s; }
.brow.raised { transform: translateY(-8px) rotate(-8deg); }

[data-mood="troubled"] .brow,
[data-mood="peeking"] .brow:not(.raised) { transform: translateY(5px) rotate(22deg); }
[data-mood="awake"] .head,
[data-mood="awake"] .mouth { animation: none; }
.sleeper:not([data-mood="peaceful"], [data-mood="proud"]) .jolt { animation: jolt 0.45s; }

.snores text {
  animation: drift 4.8s linear infinite;
  fill: #dfe5ff;
  font: italic bold 30px var(--font-heading);
  opacity: 0;
}
.snores text:nth-child(2) { animation-delay: -1.6s; }
.snores text:nth-child(3) { animation-delay: -3.2s; }

@keyframes nod { from { transform: rotate(-5deg); } to { transform: rotate(-2deg) translateY(-2px); } }
@keyframes snore { from { transform: scale(0.6); } to { transform: scale(1.1); } }
@keyframes jolt { 25% { transform: rotate(7deg); } 60% { transform: rotate(-4deg); } }
@keyframes drift {
  from { transform: scale(0.5); }
  20%, 70% { opacity: 0.9; }
  to { transform: translate(-84px, -66px) scale(1.3); }
}
