// Explains the map's colors and marks.
import ./noise_map { NoiseKey }

pub view MapKey(children: view()) {
  <div class="map-key">
    <NoiseKey/>
    <span><i class="ramp"></i>"Cable on a guest path"</span>
    children()
  </div>
}
