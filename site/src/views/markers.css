.marker { transition: opacity 0.15s }
.marker.dimmed { opacity: 0.3 }
text { text-anchor: middle }

.reach { fill: transparent }
.driver { fill: currentColor; stroke: var(--paper); stroke-width: 3 }
.rider { fill: white; stroke: currentColor; stroke-width: 4 }
.waiting { fill: var(--amber); stroke: #26302a; stroke-width: 2.5 }

.away {
  fill: var(--paper);
  stroke: var(--muted-foreground);
  stroke-width: 2;
  stroke-dasharray: 4 3;
}

.symbol { fill: #26302a; font-size: 14px; font-weight: 700; dominant-baseline: central }
.symbol.on-color { fill: white; font-size: 18px }

.name {
  fill: var(--ink);
  font-size: 16px;
  font-weight: 600;
  paint-order: stroke;
  stroke: var(--paper);
  stroke-width: 4;
  stroke-linejoin: round;
}

.place {
  fill: light-dark(#7d7357, #a5a48c);
  font: italic 22px Georgia, "Times New Roman", serif;
  letter-spacing: 0.14em;
  paint-order: stroke;
  stroke: color-mix(in srgb, var(--paper) 60%, transparent);
  stroke-width: 3;
}

.road { stroke: #59625d; stroke-width: 20; pointer-events: none }
.road-line { stroke: white; stroke-width: 2; stroke-dasharray: 12 10; pointer-events: none }
.junction { fill: var(--paper); stroke: #59625d; stroke-width: 9 }
.post { stroke: #59625d; stroke-width: 4 }
.sign rect { fill: #14684a; stroke: white; stroke-width: 3 }
.sign text { fill: white; font-size: 18px; font-weight: 700 }
.sign .distance { fill: var(--amber); font-size: 16px }
