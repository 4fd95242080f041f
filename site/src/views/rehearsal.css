.rehearsal { display: flex; align-items: center; gap: 0.7rem }
button { flex: none; min-width: 5rem }
input { flex: 1; min-width: 0 }

p {
  flex: none;
  min-width: 9.5rem;
  margin: 0;
  font-size: 0.85rem;
  font-variant-numeric: tabular-nums;
  text-align: end;
}

.moving { pointer-events: none; filter: drop-shadow(0 2px 2px #0006) }
.moving path { fill: currentColor; stroke: white; stroke-width: 2.5; stroke-linejoin: round }
.moving circle { fill: #26302a; stroke: white; stroke-width: 2 }
.moving text { fill: white; font-size: 16px; font-weight: 700; text-anchor: middle }

@media print {
  .rehearsal { display: none }
}
