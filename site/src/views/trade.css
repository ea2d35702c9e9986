.hatch { fill: var(--good); opacity: 0.4 }
.hatch-gap { fill: var(--map-paper); opacity: 0.35 }

.zone-key { display: inline-flex; align-items: center; gap: 4px }
.zone-key i { width: 16px; height: 11px; opacity: 0.6; background: repeating-linear-gradient(135deg, var(--good) 0 2px, transparent 2px 5px) }

.trade { --shading: color-mix(in srgb, var(--good) 14%, var(--card)); display: grid; gap: 6px }
.trade > svg { width: 100%; max-width: 420px; overflow: visible }
p { margin: 0; font-size: 13px; color: var(--muted-foreground) }

.noise { color: light-dark(#c2531c, #ffab7d) }
.volts { color: light-dark(#3743a8, #a3adff) }
polyline { fill: none; stroke: currentColor; stroke-width: 2; stroke-linejoin: round }
circle { fill: currentColor; stroke: var(--card); stroke-width: 1.5 }
.suits { fill: var(--shading); shape-rendering: crispEdges }
#shading { font-size: 12px }
#shading i { display: inline-block; width: 16px; height: 11px; margin-inline-end: 5px; background: var(--shading); outline: 1px solid var(--border) }
.limit { stroke: var(--muted-foreground); stroke-width: 0.8; stroke-dasharray: 3 3 }
.now { stroke: var(--muted-foreground); stroke-width: 0.6; opacity: 0.6 }

.title { font-size: 12px; font-weight: 600; fill: currentColor }
.axis { font-size: 10px; stroke: var(--card); stroke-width: 2.5; paint-order: stroke; fill: var(--muted-foreground) }
.middle { text-anchor: middle; font-weight: 700; fill: var(--foreground) }
text.end { text-anchor: end }
