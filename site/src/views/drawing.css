.drawing { pointer-events: none; user-select: none }
text { text-anchor: middle }

.wire polyline { fill: none; stroke-linejoin: round }
.core { stroke: var(--circuit); stroke-width: calc((1.8px + var(--gauge) * 0.45px) * var(--scale)) }
.wire.circuit-0 .core { stroke-dasharray: 6 4 }
.wire.overloaded .core { stroke: var(--bad); filter: drop-shadow(0 0 3px var(--bad)) }
.ramp-edge { stroke: #2b2410; stroke-width: calc(15px * var(--scale)) }
.ramp { stroke: #ffcf33; stroke-width: calc(12px * var(--scale)) }
.crossing path { fill: #ffcf33; stroke: #2b2410; stroke-width: 1.3; stroke-linejoin: round }
.crossing text { font-size: 11px; font-weight: 800; fill: #2b2410 }

.tag rect { fill: var(--map-paper); stroke: var(--map-ink); stroke-width: 0.5 }
.tag text { font-size: 8.5px; font-weight: 700; fill: var(--map-ink) }
.tag.overloaded rect { fill: var(--bad) }
.tag.overloaded text { fill: var(--map-paper) }

.boosted, .crossing > *, .tag > * { scale: var(--boost, 1) }
.name, .tag { visibility: var(--small-print, inherit) }
.figure { translate: 0 var(--figure-shift, 0) }

.marker { color: var(--circuit) }
.marker :global(.on-solid) { fill: currentColor; color: light-dark(#ffd95e, #1d1a1e) }
.body { fill: var(--map-paper); stroke: var(--circuit); stroke-width: 2 }
.body.solid { fill: var(--circuit); stroke: var(--map-paper); stroke-width: 1.5 }
.marker.circuit-0 circle { stroke: var(--bad); stroke-dasharray: 4 2.5 }
.vents, .sockets { stroke: var(--map-paper); stroke-linecap: round; stroke-width: 1.8 }
.sockets { stroke-width: 4 }

/* rules/marks.stet guesses the room that a caption takes from these sizes. */
.marker text {
  font-size: 10px;
  fill: var(--map-ink);
  stroke: var(--map-paper);
  stroke-width: 2.6;
  stroke-opacity: 0.85;
  stroke-linejoin: round;
  paint-order: stroke;
}
.marker .figure { font-size: 10.5px; font-weight: 700; fill: var(--tone) }
