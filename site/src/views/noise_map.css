.level-60 { --heat: light-dark(#f3e39a, #4b4620) }
.level-65 { --heat: light-dark(#f8cd85, #654a20) }
.level-70 { --heat: light-dark(#f5ac79, #7d4423) }
.level-80 { --heat: light-dark(#ea8270, #963629) }

path { fill: var(--heat); opacity: 0.85 }

.key, .key span { display: inline-flex; align-items: center; gap: 3px }
.key { gap: 7px }
i { width: 11px; height: 11px; border-radius: 3px; background: var(--heat); print-color-adjust: exact }
