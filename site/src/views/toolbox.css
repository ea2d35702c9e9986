.toolbox { display: flex; flex-direction: column; gap: 4px; padding-top: 6px }
hr { margin: 4px 8px }

.tool {
  display: flex;
  flex-direction: column;
  align-items: center;
  gap: 3px;
  width: 68px;
  height: auto;
  padding: 9px 0 7px;
  font-size: 11.5px;
}
.tool :global(svg) { width: 19px; height: 19px }
.tool[aria-pressed="true"], .tool[data-on="true"] { background: var(--primary); border-color: var(--primary); color: var(--primary-foreground) }

.heading { display: block; padding: 6px 8px 2px; font-weight: 600; color: var(--muted-foreground) }
.detail { margin-inline-start: auto; padding-inline-start: 20px; color: var(--muted-foreground) }

/* Its height is fixed, so that the map never shifts under the pointer. */
.hint { display: flex; align-items: center; justify-content: center; gap: 8px; height: 34px; color: var(--muted-foreground) }
.hint p { margin: 0; line-height: 1.2 }
.hint button { flex: none }
.hint.busy p { font-weight: 600; color: var(--primary-text) }

@media (width < 900px) {
  .toolbox { flex-direction: row; gap: 3px; padding: 0 }
  hr { display: none }
  .tool { flex: 1; width: auto; min-width: 0; font-size: 10px }
  .hint { height: 48px; font-size: 12.5px }
}
