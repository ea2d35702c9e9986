@import "stet/look";

/* Wine and gold, like the aso ebi. */
@palette { color: #9d1c4f; gray: warm }

:root { --font-heading: Georgia, "Liberation Serif", serif; --font-size: 14px }

:root {
  --good: light-dark(#17663a, #7fdba2);
  --warning: light-dark(#965400, #ffc266);
  --bad: light-dark(#c01c1c, #ff8f85);
  --paper: light-dark(#faf5ee, #161315);
  --map-ink: light-dark(#25301c, #eef0e6);
  --map-paper: light-dark(#fffdf8, #1d1a1e);
}

[data-grade="good"] { --tone: var(--good) }
[data-grade="warning"] { --tone: var(--warning) }
[data-grade="bad"] { --tone: var(--bad) }

.circuit-0 { --circuit: light-dark(#6f6a66, #a8a29c) }
.circuit-1 { --circuit: light-dark(#3743a8, #a3adff) }
.circuit-2 { --circuit: light-dark(#08707a, #5fd3dc) }
.circuit-3 { --circuit: light-dark(#8e2a9e, #e59bf0) }
.circuit-4 { --circuit: light-dark(#7a4a12, #e0b57e) }
.circuit-5 { --circuit: light-dark(#22262b, #e6e9ee) }

/* Two fields side by side. */
.pair { display: grid; grid-template-columns: repeat(2, minmax(0, 1fr)); gap: 10px }
.pair :is(input, select) { width: 100%; min-width: 0 }

/* A short sum, with its figures on the right. */
.facts { display: grid; gap: 2px; margin: 0; font-size: 13px }
.facts > div { display: flex; align-items: baseline; gap: 6px }
.facts dt { flex: 1; margin: 0; font-size: inherit; font-weight: inherit; color: var(--muted-foreground) }
.facts dd { margin: 0; white-space: nowrap; font-variant-numeric: tabular-nums; color: var(--tone, inherit) }
.facts .total { padding-top: 3px; border-top: 1px solid var(--border); font-weight: 700 }
.facts .total dt { color: inherit }

/* A toast's button can be long, so it goes under the text. */
.toast { display: grid; grid-template-columns: minmax(0, 1fr) auto; justify-items: start; align-items: start; gap: 6px 8px }
.toast > button { max-width: 100%; height: auto; white-space: normal }
.toast > button:not(:last-child) { grid-area: 2 / 1; margin-bottom: 4px }
.toast > button:last-child { grid-area: 1 / 2 }
