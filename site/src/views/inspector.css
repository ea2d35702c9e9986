.bar { display: flex; justify-content: space-between; margin: -6px -8px -8px }
h2 { margin: 0; font-size: 18px }
p { margin: 0; font-size: 13px; color: var(--muted-foreground) }
