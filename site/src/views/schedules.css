.schedule { font-size: 13px; font-variant-numeric: tabular-nums }
.schedule :global(:is(th, td)) { height: auto; padding: 5px 8px }
.flagged { font-weight: 700; color: var(--bad) }

@media print {
  .schedule { font-size: 11px }
  .schedule :global(:is(th, td)) { padding: 3px 6px }
}
