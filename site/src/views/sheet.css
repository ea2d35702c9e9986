.sheet { display: grid; grid-template-columns: minmax(0, 1fr); gap: 24px }

@media screen {
  .sheet {
    max-width: 920px;
    margin: 20px auto;
    padding: clamp(14px, 4vw, 44px);
    background: var(--card);
    border: 1px solid var(--border);
    border-radius: 10px;
  }
}

header { display: flex; flex-wrap: wrap; align-items: end; justify-content: space-between; gap: 12px }
.kicker { margin: 0; font-size: 12px; font-weight: 700; letter-spacing: 0.08em; text-transform: uppercase; color: var(--primary-text) }
h2 { margin: 2px 0 0; font: italic 700 32px var(--font-heading); overflow-wrap: anywhere }
h3 { margin: 0 0 8px; font-size: 17px; break-after: avoid }
.buttons { display: flex; gap: 8px }

section > svg { display: block; width: 100%; max-height: 620px; margin-bottom: 8px; border-radius: 8px }
#total { display: flex; justify-content: space-between; gap: 12px; margin: 0; padding: 6px 8px 0; border-top: 2px solid; font-size: 16px; font-weight: 700; break-before: avoid }
.note { margin: 2px 8px 0; font-size: 13px; text-align: end; color: var(--muted-foreground) }
.whole { break-inside: avoid }
ul { display: grid; gap: 3px; margin: 0; padding-inline-start: 18px; font-size: 13px }

.outline rect { fill: none; stroke: var(--map-ink); stroke-dasharray: 6 3; vector-effect: non-scaling-stroke }
.outline text { font-size: 10px; font-weight: 700; fill: var(--map-ink); stroke: var(--map-paper); stroke-width: 3; stroke-linejoin: round; paint-order: stroke }

/* Enlarged, a canopy's beaded edge would blot out the captions that lie on it. */
.enlarged :global(.tent .valance) { stroke-width: 0.5; stroke-dasharray: none; opacity: 0.6 }
.enlarged :global(.shade) { display: none }

.outstanding { padding: 12px 16px; border: 1px solid var(--warning); border-radius: 8px }
.outstanding li::marker { color: var(--tone) }
.outstanding li[data-grade="bad"] { font-weight: 700; color: var(--tone) }

.sign-off { display: grid; grid-template-columns: repeat(auto-fit, minmax(260px, 1fr)); gap: 12px 32px }
.ticks { list-style: "☐  " }
.line { margin: 30px 0 0; padding-top: 3px; border-top: 1px solid; font-size: 12px; color: var(--muted-foreground) }

@media print {
  .sheet { display: block }
  .sheet > * + * { margin-top: 18px }
  .buttons { display: none }
}
