.cover { fill: transparent; cursor: crosshair }
.preview { color: var(--primary-text) }

polyline { fill: none; stroke-linecap: round; stroke-linejoin: round }
.path { stroke: light-dark(#f0e1c2, #80704f); opacity: 0.85 }
.corner { fill: currentColor }
.loose { stroke: currentColor; stroke-width: calc(3px * var(--scale)); stroke-dasharray: 7 6 }

.socket { fill: none; stroke: currentColor; stroke-width: calc(1.2px * var(--scale)); stroke-dasharray: 3 3 }
.socket.picked { stroke-width: calc(3px * var(--scale)); stroke-dasharray: none }
.ghost-marker circle { fill: var(--map-paper); stroke: currentColor; stroke-width: 2; opacity: 0.85 }

text { font-size: 13px; font-weight: 700; text-anchor: middle; fill: currentColor; stroke: var(--map-paper); stroke-width: 3; paint-order: stroke }
