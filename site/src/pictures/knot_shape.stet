// The outlines that a knot is drawn from. The origin is the middle of its top edge.
//
// Each wrap is a band that hangs from the top. It ends a little higher than the one before, so the
// whole sequence can be read from the bottom up.
import ../knot { Layer, Region, cloth_in, layer_at }

const points_per_edge = 8

// `left` and `right` are how far each shoulder reaches from the middle.
pub data Build { left: F64, right: F64, neck: F64, height: F64 }
pub data Band { key position: Int, region: Region, layer: Layer, points: Text }

// The knot thickens with each wrap, and bulges on the side that has more cloth.
pub fn build_of(wraps: [Region]) -> Build {
  count = F64(wraps.size)
  left = F64(cloth_in(wraps, :left)) + 2.0
  right = F64(cloth_in(wraps, :right)) + 2.0
  lean = 0.7 * (left - right) / (left + right)
  shoulder = 19.0 + 3.0 * count
  Build {
    left: shoulder * (1.0 + lean),
    right: shoulder * (1.0 - lean),
    neck: 11.0 + 0.6 * count,
    height: 36.0 + 5.5 * count,
  }
}

// `across` goes from -1 at the left edge to 1 at the right, and `down` from 0 to 1.
fn Build.point(self, across: F64, down: F64) -> Text {
  // The shoulders are rounded off, and then taper to the neck.
  fullness = 1.0 - down.pow(1.5) - 0.2 * (-14.0 * down).exp()
  left = @neck + (@left - @neck) * fullness
  right = @neck + (@right - @neck) * fullness
  x = (left + right) * (across + 1.0) / 2.0 - left
  y = @height * down + 4.0 * (1.0 - across * across)
  "{x.to_fixed(1)},{y.to_fixed(1)}"
}

// How far down a band reaches. It's deepest in its own region.
fn hem(region: Region, level: F64, across: F64) -> F64 {
  dip = match region {
    :left => -0.22 * across
    :center => 0.2 - 0.34 * across.abs().pow(1.3)
    :right => 0.22 * across
  }

  (level + dip).clamp(0.0, 1.0)
}

// Goes down the left edge, along the hem, up the right edge and back along the top. A `reach` of
// more than 1 stands the band out from the knot.
fn Build.outline(self, region: Region, level: F64, reach: F64) -> Text {
  steps = List.filled_by(points_per_edge, i => F64(i) / F64(points_per_edge))
  var points = List<Text>()
  for t in steps { points.push(@point(-reach, t * hem(region, level, -1.0))) }
  for t in steps {
    points.push(@point(reach * (2.0 * t - 1.0), hem(region, level, 2.0 * t - 1.0)))
  }

  for t in steps {
    points.push(@point(reach, (1.0 - t) * hem(region, level, 1.0)))
  }

  for t in steps { points.push(@point(reach * (1.0 - 2.0 * t), 0.0)) }
  points.join(" ")
}

// The crossing of the tie's two ends, which the wraps go round.
pub fn core_of(wraps: [Region]) -> Text { build_of(wraps).outline(:center, 2.0, 0.96) }

pub fn bands_of(wraps: [Region]) -> List<Band> {
  build = build_of(wraps)
  List.filled_by(wraps.size, position => {
    lateness = F64(position) / F64(max(wraps.size - 1, 2))
    region = wraps[position]
    points = build.outline(region, 0.84 - 0.64 * lateness, 1.0 + 0.1 * lateness)
    Band { position, region, layer: layer_at(position), points }
  })
}
