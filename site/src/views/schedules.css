.schedule { font-size: 13px; font-variant-numeric: tabular-nums; --row-background: var(--card) }
.short :global(:is(th, td)) { min-width: 0; padding: 6px 8px; white-space: normal }
.pieces { display: inline-block; width: max-content; max-width: 11em; white-space: normal }
.flagged { font-weight: 700; color: var(--bad) }

@media print {
  .schedule { font-size: 11px }
  .schedule :global(:is(th, td)) { height: auto; padding: 3px 6px }
}
