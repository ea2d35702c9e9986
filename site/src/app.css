.app { display: grid; grid-template: auto minmax(0, 1fr) / minmax(0, 1fr); height: 100dvh; background: var(--paper) }

/* The stripes under the header are woven like a strip of aso oke. */
header {
  display: flex;
  align-items: center;
  gap: 20px;
  padding: 6px 16px 11px;
  background:
    repeating-linear-gradient(90deg, #9d1c4f 0 26px, #e2b04a 26px 31px, #5a1130 31px 39px, #e2b04a 39px 44px) bottom / 100% 5px no-repeat,
    var(--card);
}

h1 { display: flex; align-items: center; gap: 7px; margin: 0; font-size: 21px; white-space: nowrap; color: var(--primary-text) }
h1 :global(svg) { fill: #e2b04a }
.actions { display: flex; gap: 4px; margin-inline-start: auto }

.workspace {
  display: grid;
  grid-template:
    "readings readings panel" auto
    "tools hint panel" auto
    "tools map panel" minmax(0, 1fr)
    "tools key panel" auto
    / auto minmax(0, 1fr) 336px;
  gap: 6px 12px;
  height: 100%;
  padding: 12px 12px 8px;
}

.readings { grid-area: readings }
.tools { grid-area: tools }
.advice { grid-area: hint }
.map { grid-area: map; container-type: size; display: grid; place-items: center }
.key { grid-area: key; display: flex; align-items: center; min-height: 32px; padding-inline-end: 116px }

.panel {
  grid-area: panel;
  display: grid;
  grid-template-columns: minmax(0, 1fr);
  align-content: start;
  gap: 14px;
  margin-bottom: 4px;
  padding: 14px 16px;
  overflow-y: auto;
  background: var(--card);
  border: 1px solid var(--border);
  border-radius: 10px;
}
