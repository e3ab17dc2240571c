// Finds which of some seats is nearest to each of some others, without measuring every pair.

import ./projection { Patch }

// A point of the picture, on a very fine grid. Whole numbers let distances be compared exactly, and
// they can't overflow as the squares of pixels could.
pub data GridPoint { x: Tick, y: Tick }

// This makes a tick finer than the rounding that the patches already have.
const max_tick = 1 << 60

pub type Tick = Int where -max_tick <= it <= max_tick

// Returns the middle of each patch, with one scale for both directions.
pub fn middles_of(patches: [Patch]) -> List<GridPoint> {
  claim result.size == patches.size

  spots = patches.map(patch => patch.middle())
  var reach = 1.0
  for spot in spots { reach = max(reach, max(spot.x.abs(), spot.y.abs())) }
  spots.map(spot => GridPoint { x: tick_at(spot.x / reach), y: tick_at(spot.y / reach) })
}

fn tick_at(fraction: F64) -> Tick {
  (fraction * F64(max_tick)).to_int(-max_tick, max_tick) else panic("a patch is finite")
}

// Seats are indexes into `middles`, and into the result. Each of `seats` gets one of the
// `candidates` that are nearest to it, if there are any, and every other seat gets none.
pub fn nearest_to_each(middles: [GridPoint], seats: [Size], candidates: [Size]) -> List<Size?> {
  proved require (every seat in seats { seat < middles.size }),
    every seat in candidates { seat < middles.size }
  claim result.size == middles.size
  claim every seat in seats { is_nearest(result[seat], middles[seat], middles, candidates) }

  var nearest = List<Size?>.filled(middles.size, none)
  search(edit nearest, middles, seats, candidates)
  nearest
}

// No candidate is nearer to `point` than the one that was found, and none is found only if there
// aren't any.
pub spec fn is_nearest(
  found: Size?,
  point: GridPoint,
  middles: [GridPoint],
  candidates: [Size],
) -> Bool {
  nearest = found else return candidates.is_empty()
  candidates.has(nearest) and nearest < middles.size and every other in candidates {
    other < middles.size
      and squared_distance_by_rule(point, middles[nearest])
        <= squared_distance_by_rule(point, middles[other])
  }
}

pub spec fn squared_distance_by_rule(a: GridPoint, b: GridPoint) -> Int {
  (a.x - b.x) * (a.x - b.x) + (a.y - b.y) * (a.y - b.y)
}

// With no more seats than this, it's quicker to measure from each one than to halve them again.
const max_few = 16

// Halves the seats again and again. Each group drops the candidates that can't be nearest to any
// part of it. A k-d tree would be far slower where many candidates are almost equally near, as in a
// ring around the seats.
fn search(edit nearest: [Size?], middles: [GridPoint], seats: [Size], candidates: [Size]) {
  proved require nearest.size == middles.size
  proved require (every seat in seats { seat < middles.size }),
    every seat in candidates { seat < middles.size }
  decreases (seats.size, candidates.size)
  claim terminates
  claim every seat in seats {
    is_nearest(nearest[seat], middles[seat], middles, candidates)
  }

  claim every seat, found in nearest { seats.has(seat) or found == (old nearest)[seat] }

  if seats.size <= max_few or candidates.size <= 1 {
    for seat in seats {
      nearest[seat] = nearest_to(middles[seat], middles, candidates)
    }

    return
  }

  bounds = Bounds.around(middles, seats)
  favorite = nearest_to(bounds.middle(), middles, candidates) else panic("there are candidates")
  var rivals = candidates.filter(seat => bounds.has_point_nearer(middles[seat], middles[favorite]))

  spec is_one_point = bounds.left == bounds.right and bounds.top == bounds.bottom
  prove if is_one_point { rivals.is_empty() } by {
    prove every seat in candidates {
      not bounds.has_point_nearer(middles[seat], middles[favorite])
    }
  }

  rivals.push(favorite)

  first = seats.filter(seat => bounds.is_in_first_half(middles[seat]))
  second = seats.filter(seat => not bounds.is_in_first_half(middles[seat]))

  // Each half is smaller, unless the seats are all at one point. Then only the favorite is left.
  prove is_one_point or (first.size < seats.size and second.size < seats.size)

  // allow(deep-input): Each level halves the width or the height, which have about 60 bits each.
  search(edit nearest, middles, first, rivals)
  search(edit nearest, middles, second, rivals)
}

fn nearest_to(point: GridPoint, middles: [GridPoint], candidates: [Size]) -> Size? {
  proved require every seat in candidates { seat < middles.size }
  claim is_nearest(result, point, middles, candidates)

  candidates.min_by(seat => squared_distance(point, middles[seat]))
}

fn squared_distance(a: GridPoint, b: GridPoint) -> i128 {
  claim result == squared_distance_by_rule(a, b)

  (across, down) = (i128(a.x - b.x), i128(a.y - b.y))
  across * across + down * down
}

type Bounds { left: Tick, top: Tick, right: Tick, bottom: Tick }

spec fn Bounds.holds(self, point: GridPoint) -> Bool {
  @left <= point.x <= @right and @top <= point.y <= @bottom
}

// There's a seat on each edge.
spec fn Bounds.touches(self, middles: [GridPoint], seats: [Size]) -> Bool {
  (any seat in seats { seat < middles.size and middles[seat].x == @left })
    and (any seat in seats { seat < middles.size and middles[seat].x == @right })
    and (any seat in seats { seat < middles.size and middles[seat].y == @top })
    and (any seat in seats { seat < middles.size and middles[seat].y == @bottom })
}

// Returns the smallest rectangle that holds the seats.
fn Bounds.around(middles: [GridPoint], seats: [Size]) -> Bounds {
  proved require not seats.is_empty(), every seat in seats { seat < middles.size }
  claim every seat in seats { result.holds(middles[seat]) }
  claim result.touches(middles, seats)

  start = middles[seats[0]]
  var bounds = Bounds { left: start.x, top: start.y, right: start.x, bottom: start.y }
  for seat in seats {
    bounds = Bounds {
      left: min(bounds.left, middles[seat].x),
      top: min(bounds.top, middles[seat].y),
      right: max(bounds.right, middles[seat].x),
      bottom: max(bounds.bottom, middles[seat].y),
    }
  }

  bounds
}

fn Bounds.middle(self) -> GridPoint {
  GridPoint { x: (@left + @right) >> 1, y: (@top + @bottom) >> 1 }
}

// The rectangle is cut across its longer side.
fn Bounds.is_in_first_half(self, point: GridPoint) -> Bool {
  if @right - @left >= @bottom - @top { point.x <= @middle().x } else { point.y <= @middle().y }
}

// Says whether any point in the rectangle is nearer to `rival` than to `favorite`. If one is, then
// so is the corner that's furthest in the direction from `favorite` to `rival`.
fn Bounds.has_point_nearer(self, rival: GridPoint, favorite: GridPoint) -> Bool {
  claim result or every point: GridPoint {
    not @holds(point)
      or squared_distance_by_rule(point, favorite) <= squared_distance_by_rule(point, rival)
  }

  corner = GridPoint {
    x: if rival.x > favorite.x { @right } else { @left },
    y: if rival.y > favorite.y { @bottom } else { @top },
  }

  squared_distance(corner, rival) < squared_distance(corner, favorite)
}
