.meters { display: grid; grid-template-columns: repeat(4, minmax(0, 1fr)) minmax(max-content, 1fr); gap: 10px }

.meter {
  --tone-here: var(--tone, var(--muted-foreground));
  display: grid;
  grid-template-columns: minmax(0, 1fr);
  gap: 3px;
  padding: 8px 12px;
  background: var(--card);
  border: 1px solid var(--border);
  border-radius: 10px;
}

h2, p { margin: 0 }
h2 { display: flex; align-items: center; gap: 6px; font: 600 12.5px var(--font-sans); color: var(--muted-foreground) }
.value { display: flex; align-items: baseline; gap: 8px; white-space: nowrap; font-variant-numeric: tabular-nums }
strong { font-size: 23px; line-height: 1.15; letter-spacing: -0.02em; color: var(--tone-here) }
.change { font-size: 12.5px; font-weight: 700; color: var(--warning) }
.change.better { color: var(--good) }
.verdict { font-size: 12px; color: var(--tone-here); white-space: nowrap; overflow: hidden; text-overflow: ellipsis }

.gauge { position: relative; height: 5px; margin-block: 2px; border-radius: 3px; background: var(--border) }
.gauge.noise { background: linear-gradient(90deg, #79c08f 50%, #f2c15c 50% 66.7%, #e8827a 66.7%) }
.gauge.volts { background: linear-gradient(90deg, #e8827a 33.3%, #f2c15c 33.3% 66.7%, #79c08f 66.7%) }
.gauge.cost { background: linear-gradient(90deg, #79c08f 66.7%, #f2c15c 66.7%) }
.gauge i {
  position: absolute;
  top: -3px;
  width: 11px;
  height: 11px;
  translate: -50%;
  border: 2px solid var(--card);
  border-radius: 50%;
  background: var(--foreground);
  transition: left 80ms;
}

/* Where five won't fit in a row, the cost is a strip under the rest. Its height never changes, or a drag would move the map. */
@media (width < 1240px) {
  .meters { grid-template-columns: repeat(4, minmax(0, 1fr)) }
  #meter-cost { grid-column: 1 / -1; grid-template-columns: auto 1fr auto; align-items: center; gap: 0 12px; padding-block: 5px }
  #meter-cost .gauge { display: none }
}

@media (width < 640px) {
  .meters { grid-template-columns: repeat(2, minmax(0, 1fr)); gap: 6px }
  strong { font-size: 19px }
  #meter-cost { grid-template-columns: auto 1fr }
  #meter-cost p { justify-self: end }
  #meter-cost .verdict { grid-column: 1 / -1 }
}

/* On a short screen, the map needs the room more than the gauges do. */
@media (height < 720px) {
  .meter { gap: 0; padding-block: 5px }
  .gauge { display: none }
}
