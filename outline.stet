// The shape of a rubber band that's stretched around some points, which is their convex hull.

import vectors { Vec2, vec2 }

pub type Spot = Vec2<F64>

// The corners are in order, and the band turns from x toward y at each one.
pub type Outline { pub readonly corners: List<Spot> }

// This is Andrew's monotone chain.
pub fn Outline.around(spots: [Spot]) -> Outline {
  var sorted = spots.sorted_by(spot => (spot.x, spot.y))
  there = half_around(sorted)
  sorted.reverse()
  Outline { corners: there + half_around(sorted) }
}

// Returns the corners from the first spot up to the last, which is left for the other half.
fn half_around(sorted: [Spot]) -> List<Spot> {
  var corners = List<Spot>()
  for spot in sorted {
    while corners is [.., before, last] and not is_corner(before, last, spot) { _ = corners.pop() }
    corners.push(spot)
  }

  _ = corners.pop()
  corners
}

// This compares the two edges themselves. Measuring both from `before` would round away the
// direction of a tiny edge, such as cards that touch can leave, and a wrong one would cut across
// the outline.
fn is_corner(before: Spot, spot: Spot, after: Spot) -> Bool {
  (spot - before).cross(after - spot) > 0.0
}

fn Outline.edges(self) -> List<(Spot, Spot)> {
  List.filled_by(@corners.size, index => (@corners[index], @corners[(index + 1) % @corners.size]))
}

// One straight part of an outline. `outward` is at right angles to it, and has a length of 1.
pub data Side { start: Spot, end: Spot, outward: Vec2<F64> }

// Returns how far `spot` is inside the side's line.
pub fn Side.room_from(self, spot: Spot) -> F64 { @outward.dot(@start - spot) }

// Returns the sides as they are once the outline is multiplied by `stretch`. Their directions are
// taken first, since stretching the ends of a tiny side would round its direction away.
pub fn Outline.sides(self, stretch: Vec2<F64>) -> List<Side> {
  @edges().map(((start, end)) => {
    along = (end - start).times(stretch)
    length = along.x.hypot(along.y)
    outward = vec2(along.y / length, -along.x / length)
    Side { start: start.times(stretch), end: end.times(stretch), outward }
  })
}

// Returns the center of the area, which isn't finite if there's no area.
pub fn Outline.middle(self) -> Spot {
  // Each edge makes a triangle with the origin.
  var total_weight = 0.0, moment = Spot.zero()
  for (start, end) in @edges() {
    weight = start.cross(end - start)
    total_weight += weight
    moment = moment + (start + end).scale(weight)
  }

  moment.scale(1.0 / (3.0 * total_weight))
}

// Returns the least that the outline has to be enlarged about `middle` to hold an upright rectangle
// that's centered there, or none if `middle` isn't inside it.
pub fn Outline.scale_to_hold(self, middle: Spot, size: Vec2<F64>) -> F64? {
  var scale: F64? = none
  for (start, end) in @edges() {
    // These are how far the edge is from the middle, and how far the rectangle reaches toward it.
    // Both are multiplied by the edge's length.
    along = end - start
    room = along.cross(middle - start)
    reach = (along.y.abs() * size.x + along.x.abs() * size.y) / 2.0
    if not (room > 0.0) { return none }
    scale = max(scale else 0.0, reach / room)
  }

  scale
}
