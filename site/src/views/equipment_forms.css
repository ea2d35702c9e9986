h3 { margin: 0 0 4px; font: 600 13px var(--font-sans) }

.running { --share: light-dark(#3743a8, #a3adff) }
.surge { --share: #e9a120 }
.reserve { --share: light-dark(#b9b2aa, #7d766f) }

/* The upright line is the generator's size. */
.capacity { position: relative; display: flex; height: 12px; margin-bottom: 8px; background: var(--muted) }
.capacity i { background: var(--share) }
.capacity b { position: absolute; inset-block: -3px; width: 2px; translate: -1px; background: var(--foreground) }

.keyed::before { content: ""; flex: none; width: 9px; height: 9px; border-radius: 2px; background: var(--share) }

/* A cable may have many pieces. */
.lengths :global(dd) { white-space: normal; text-align: end }
