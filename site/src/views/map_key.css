.map-key { display: flex; flex-wrap: wrap; align-items: center; gap: 2px 16px; font-size: 12px; color: var(--muted-foreground) }
span { display: inline-flex; align-items: center; gap: 4px }
.ramp { width: 16px; height: 11px; background: #ffcf33; border-block: 1.5px solid #2b2410; print-color-adjust: exact }
