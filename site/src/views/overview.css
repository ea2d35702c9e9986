section { display: grid; grid-template-columns: minmax(0, 1fr); gap: 8px }
h2 { margin: 0; font-size: 17px }
p { margin: 0 }

.all-clear, .findings li { padding: 8px 10px; border-radius: 8px }
.all-clear { color: var(--good); background: color-mix(in srgb, var(--good) 9%, transparent) }

.findings { display: grid; gap: 6px; margin: 0; padding: 0; list-style: none; outline: none }
.findings li { display: grid; grid-template-columns: auto 1fr; gap: 6px 8px; background: color-mix(in srgb, var(--tone) 9%, transparent) }
.findings li > :global(svg) { margin-top: 2px; color: var(--tone) }
.finding { font-size: 13px; line-height: 1.35; text-align: start; white-space: normal }
button.finding:hover { text-decoration: underline }
.remedy { grid-column: 2; justify-self: start }

.circuits { margin-inline: -6px; border: 0; background: none }
.station { display: flex; flex: 1; align-items: center; gap: 6px; min-width: 0; font-size: 13px }
.station :global(svg) { flex: none; color: var(--circuit) }
.name { flex: 1; overflow: hidden; text-overflow: ellipsis }
.volts { color: var(--tone); font-variant-numeric: tabular-nums }
