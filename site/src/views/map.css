.map-panel { display: grid; grid-template-columns: minmax(0, 1fr); gap: 0.6rem; min-width: 0 }

@media screen and (min-width: 62rem) {
  .map-panel { position: sticky; top: var(--gutter) }
}

.map-panel :global(.zoomable-frame) {
  height: auto;
  border-radius: var(--radius);
  box-shadow: 0 0 0 1px var(--border), 0 2px 8px #0001;
}

/* Anyone may live in the map's corner, so the zoom buttons go under it. */
.map-panel :global(.zoomable-buttons) { position: static; justify-content: end; margin-top: 0.4rem }

#sheet { display: block; width: 100%; user-select: none }
.paper { fill: var(--paper) }
.grid { stroke: light-dark(#e9e4d3, #272c28) }
.fields { fill: light-dark(#e7efd6, #212c22) }
.village { fill: light-dark(#f1e6cb, #30322a) }
.scale path { fill: none; stroke: var(--muted-foreground); stroke-width: 2 }
.scale text { fill: var(--muted-foreground); font-size: 15px }

.route { transition: opacity 0.15s; pointer-events: none }
.route.dimmed { opacity: 0.13 }
.route polyline { fill: none; stroke: currentColor; stroke-linecap: round; stroke-linejoin: round }
.route .stops { stroke-width: 4.5 }
.route .casing { stroke: var(--paper); stroke-width: 8.5 }
.route .last-hop { stroke-width: 2.5; stroke-dasharray: 1 7; opacity: 0.75 }
.route.lit .last-hop { stroke-width: 4.5; opacity: 1 }

.legend {
  display: flex;
  flex-wrap: wrap;
  gap: 0.2rem 1rem;
  margin: 0;
  padding: 0;
  list-style: none;
  color: var(--muted-foreground);
  font-size: 0.78rem;
}

.legend li { display: flex; align-items: center; gap: 0.35rem; margin: 0 }
.swatch { width: 0.8rem; height: 0.8rem; border-radius: 50% }
.swatch.driver { border-radius: 3px; background: #1f6fc4 }
.swatch.rider { border: 2px solid #1f6fc4; background: white }
.swatch.waiting { border: 1.5px solid #26302a; background: var(--amber) }
.swatch.away { border: 1.5px dashed var(--muted-foreground) }

.placing { fill: transparent; cursor: crosshair }
.toolbar { --gap: 0.3rem; }
.toolbar > button { flex: none }

.hint {
  flex: 1 1 13rem;
  margin: 0;
  padding: 0.35rem 0.7rem;
  border-radius: var(--radius);
  background: var(--amber);
  color: #26302a;
  font-size: 0.875rem;
  font-weight: 600;
}

@media screen {
  .legend .on-paper { display: none }
}

@media print {
  .toolbar, .legend .on-screen, .map-panel :global(.zoomable-buttons) { display: none }
}
