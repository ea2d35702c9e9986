// Shades the ground by how loud all the generators are together.
import ../rules/contours { Samples }
import ../rules/geometry { Rectangle }
import ../rules/noise { Engine }

const levels = [60, 65, 70, 80]

pub view NoiseMap(engines: [Engine], bounds: Rectangle) {
  if engines.is_empty() { return }

  samples = Samples(bounds, spot => noise.decibels_at(engines, spot))

  for level in levels {
    <path class="level-{level}" d={contours.outline(samples.at_least(F64(level)))}/>
  }
}

pub view NoiseKey() {
  <span class="key">
    for level in levels { <span><i class="level-{level}"></i>"{level}"</span> }
    "dB and up"
  </span>
}
