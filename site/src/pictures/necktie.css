.blade { stroke: #24122b; stroke-width: 1.6; stroke-linecap: round; stroke-linejoin: round; }
.knot { animation: cinch 0.45s; }
.ring { fill: none; }

.region path { fill: #fff; fill-opacity: 0.25; stroke: #7d8fb5; stroke-dasharray: 7 6; stroke-width: 1.5; }
.region.aimed path { fill: #ffe28f; fill-opacity: 0.8; }
.region.barred path { fill: #59638f; fill-opacity: 0.35; }
.region.barred.aimed path { fill: #b3455a; }

.region text {
  fill: #35406e;
  font-size: 19px;
  font-weight: 700;
  letter-spacing: 0.12em;
  text-anchor: middle;
  text-transform: uppercase;
}
.region.barred text { font-size: 16px; letter-spacing: 0.04em; }
.target { fill: #247553; stroke: #24755355; stroke-width: 18; }

@keyframes cinch { 55% { transform: scale(1.14); } 80% { transform: scale(0.96); } }
