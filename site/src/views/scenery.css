.grass { fill: light-dark(#c5dca4, #24361f) }
.stripe { fill: light-dark(#cde2ae, #283c23) }

polyline { fill: none; stroke-linecap: round; stroke-linejoin: round }
.path { stroke: light-dark(#f0e1c2, #574a36) }
.footsteps { stroke: light-dark(#cdb588, #80704f); stroke-width: 2; stroke-dasharray: 0.1 8 }

text { text-anchor: middle }

.tent { --trim: light-dark(#b9893b, #d9ae63) }
.tent[data-purpose="couple"] { --trim: light-dark(#9d1c4f, #f58fb6) }
.tent[data-purpose="band"] { --trim: light-dark(#6a4fa3, #b9a3ea) }
.tent[data-purpose="caterers"] { --trim: light-dark(#b4572a, #eda077) }
.shade { fill: #1c2a10; opacity: 0.16 }
.cloth { fill: light-dark(#fffdf8, #302c31); opacity: 0.94 }
.facets { fill: var(--trim); opacity: 0.07 }
.seams { stroke: var(--trim); stroke-width: 0.6; opacity: 0.25 }
.valance { fill: none; stroke: var(--trim); stroke-width: 4; stroke-dasharray: 0.1 4.9; stroke-linecap: round }
.tent text { font: italic 700 12px var(--font-heading); fill: color-mix(in srgb, var(--trim) 70%, var(--foreground)) }

/* rules/marks.stet guesses the room that these take from this size. */
.tent text, .couple text { font-size: calc(12px * (1 + var(--boost, 1)) / 2) }

.couple { color: light-dark(#9d1c4f, #f58fb6) }
.couple :global(svg) { fill: currentColor }
.couple text { font-weight: 700; fill: currentColor }

.scale-bar path { fill: none; stroke: var(--map-ink); stroke-width: calc(1.2px * var(--scale)) }
.scale-bar text { font-size: 10px; fill: var(--map-ink) }
