/* The map's row reaches at least as far down as the tools, and a short window scrolls. */
.workspace {
  display: grid;
  grid-template:
    "readings readings panel" auto
    "tools hint panel" auto
    "tools map panel" minmax(340px, 1fr)
    "tools key panel" auto
    / auto minmax(0, 1fr) 336px;
  gap: 6px 12px;
  height: 100%;
  padding: 12px 12px 8px;
}

.readings { grid-area: readings }
.tools { grid-area: tools }
.advice { grid-area: hint }
.map { grid-area: map; container-type: size; display: grid; place-items: center }
.key { grid-area: key; display: flex; align-items: center; min-height: 32px; padding-inline-end: 116px }

.panel {
  grid-area: panel;
  display: grid;
  grid-template-columns: minmax(0, 1fr);
  align-content: start;
  gap: 14px;
  margin-bottom: 4px;
  padding: 14px 16px;
  overflow-y: auto;
  outline: none;
  background: var(--card);
  border: 1px solid var(--border);
  border-radius: 10px;
}

/* On a phone or on paper, everything is in one column, and the map is as wide as that. */
@media (width < 900px), print {
  .workspace { grid-template: "readings" "tools" "hint" "map" "key" "panel" / minmax(0, 1fr); height: auto; padding: 8px }
  .map { container-type: inline-size; --map-height: 100vh }
  .key { min-height: 44px }
  .panel { overflow: visible }
}

@media print {
  .tools, .advice { display: none }
}
