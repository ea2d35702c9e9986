// Draws the field, the guest paths and the canopies.
import icons { Icon }
import ../rules/geometry { Point, per_metre }
import ../rules/ground { Canopy, Ground, GuestPath }
import ../rules/marks { heart }

// A line as an SVG `points` attribute.
pub fn points(line: [Point]) -> Text { line.map(it => "{it.x},{it.y}").join(" ") }

// The grass is mown in stripes that are 5 metres wide.
pub view Grass(ground: Ground) {
  (width, depth) = (ground.width * per_metre, ground.depth * per_metre)

  <rect class="grass" width={width} height={depth}/>
  for left in 0..width by 100 {
    <rect class="stripe" x={left} width={min(50, width - left)} height={depth}/>
  }
}

pub view Paths(paths: [GuestPath]) {
  for i, path in paths key i {
    <polyline class="path" points={points(path.corners)} stroke-width={ground.path_width}/>
  }
  for i, path in paths key i {
    <polyline class="footsteps" points={points(path.corners)}/>
  }
}

pub view Tent(canopy: Canopy, scale: F64) {
  bounds = canopy.bounds()
  (width, depth) = (bounds.right - bounds.left, bounds.bottom - bounds.top)
  name_y = marks.canopy_name_inset + marks.canopy_name_drop * scale

  <g
    class="tent"
    data-purpose={canopy.purpose.name}
    transform="translate({bounds.left} {bounds.top})"
  >
    <rect class="shade" x="3" y="4" width={width} height={depth} rx="4"/>
    <rect class="cloth" width={width} height={depth} rx="2"/>
    <path class="seams" d="M0 0L{width} {depth}M{width} 0L0 {depth}"/>
    <path class="facets" d="M0 {depth}L{width / 2.0} {depth / 2.0}L{width} 0V{depth}z"/>
    <rect class="valance" width={width} height={depth} rx="2"/>
    <text transform="translate({width / 2.0} {name_y}) scale({scale})">{canopy.name}</text>
  </g>
}

// The couple's seats, where the noise is measured.
pub view Couple(at: Point, label: Str, scale: F64) {
  <g class="couple" transform="translate({at.x} {at.y}) scale({scale})">
    <Icon
      name={icons.heart}
      x={heart.left()}
      y={heart.top()}
      width={heart.width}
      height={heart.height}
    />
    <text y={marks.noise_drop}>{label}</text>
  </g>
}

pub view ScaleBar(ground: Ground, scale: F64) {
  <g
    class="scale-bar"
    transform="translate({14.0 * scale} {F64(ground.depth * per_metre) - 12.0 * scale})"
  >
    <path d="M0 -5V0H{10 * per_metre}V-5"/>
    <text transform="translate({5 * per_metre} -5) scale({scale})">"10 m"</text>
  </g>
}
