@media screen {
  .app { display: grid; grid-template: auto minmax(0, 1fr) / minmax(0, 1fr); height: 100dvh; background: var(--paper) }
  main { overflow-y: auto }
}

/* The stripes under the header are woven like a strip of aso oke. */
header {
  display: flex;
  align-items: center;
  gap: 20px;
  padding: 6px 16px 11px;
  background:
    repeating-linear-gradient(90deg, #9d1c4f 0 26px, #e2b04a 26px 31px, #5a1130 31px 39px, #e2b04a 39px 44px) bottom / 100% 5px no-repeat,
    var(--card);
}

h1 { display: flex; align-items: center; gap: 7px; margin: 0; font-size: 21px; white-space: nowrap; color: var(--primary-text) }
h1 :global(svg) { fill: #e2b04a }
.actions { display: flex; gap: 4px; margin-inline-start: auto }

.screen { height: 100%; margin: 0; padding: 0 }
.screens { border: 0; box-shadow: none }

@media (width < 640px) {
  header { flex-wrap: wrap; gap: 0 8px; padding-inline: 10px }
  .screens { order: 1; width: 100% }
}

@media print {
  header { display: none }
}
