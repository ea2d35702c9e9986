/* The map is as large as fits in its container, and keeps the field's shape. */
.frame {
  width: min(100cqw, var(--map-height, 100cqh) * var(--shape));
  outline: none;
}

.frame :global(.zoomable-frame) { border-radius: 12px; box-shadow: 0 1px 2px #0002, 0 6px 22px #0002 }

/* The corners are where generators go, so the zoom buttons sit under the map and not on it. */
.frame :global(.zoomable-buttons) { inset: calc(100% + 6px) 0 auto auto }

/* A small map has larger markers. It has no small print until it's zoomed in, and a figure takes its name's place. */
@container (width < 560px) {
  .frame { --boost: 1.7 }
  .frame:not(.zoomed-in) { --small-print: hidden; --figure-shift: -11.2px }
}

#field { display: block; width: 100%; touch-action: none }

.target { --ring: light-dark(#9d1c4f, #ffb3d0); cursor: pointer; outline: none }
.target.movable { cursor: move }
.target :is(circle, rect) { fill: transparent; stroke: var(--ring); stroke-opacity: 0; stroke-width: calc(2.2px / var(--zoom)); vector-effect: non-scaling-stroke }
.target .ring { scale: var(--boost, 1) }
.target circle.reach { stroke: none }
.target:hover :is(circle, rect) { stroke-opacity: 0.4 }
.target[aria-pressed="true"] :is(circle, rect) { stroke-opacity: 1 }

.target polyline {
  fill: none;
  stroke: var(--ring);
  stroke-opacity: 0;
  stroke-width: calc(13px * var(--scale));
  stroke-linecap: round;
  stroke-linejoin: round;
}
.target polyline.wide { stroke-width: 30 }
.target:hover polyline { stroke-opacity: 0.12 }
.target[aria-pressed="true"] polyline { stroke-opacity: 0.25 }
