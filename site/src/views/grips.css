.grip { fill: var(--primary-text); stroke: var(--map-paper); stroke-width: calc(2px * var(--scale)); cursor: move }
.grip.hollow { fill: var(--map-paper); stroke: var(--primary-text) }
.grip:focus { outline: none }
.grip:focus-visible { stroke: var(--map-ink); stroke-width: calc(5px * var(--scale)) }
