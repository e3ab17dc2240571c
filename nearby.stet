// Finds which of some seats is nearest to each of some others, without measuring every pair.

import ./projection { Patch }

// Where a seat is seen. Whole numbers let distances be compared exactly, and they can't overflow as
// the squares of pixels could.
pub data Place { x: Tick, y: Tick }

// This makes a tick finer than the rounding that the patches already have.
const max_tick = 1 << 60

pub type Tick = Int where -max_tick <= it <= max_tick

// Returns the middle of each patch, with one scale for both directions.
pub fn places_of(patches: [Patch]) -> List<Place> {
  claim result.size == patches.size

  middles = patches.map(patch => patch.middle())
  var reach = 1.0
  for middle in middles { reach = max(reach, max(middle.x.abs(), middle.y.abs())) }
  middles.map(middle => Place { x: tick_at(middle.x / reach), y: tick_at(middle.y / reach) })
}

fn tick_at(fraction: F64) -> Tick {
  (fraction * F64(max_tick)).to_int(-max_tick, max_tick) else panic("a patch is finite")
}

// Seats are indexes into `places`, and into the result. Each of `seats` gets one of the
// `candidates` that are nearest to it, if there are any, and every other seat gets none.
pub fn nearest_to_each(places: [Place], seats: [Size], candidates: [Size]) -> List<Size?> {
  proved require (every seat in seats { seat < places.size }),
    every seat in candidates { seat < places.size }
  claim result.size == places.size
  claim every seat in seats { is_nearest(result[seat], places[seat], places, candidates) }

  var nearest = List<Size?>.filled(places.size, none)
  search(edit nearest, places, seats, candidates)
  nearest
}

// No candidate is nearer to `place` than the one that was found, and none is found only if there
// aren't any.
pub spec fn is_nearest(found: Size?, place: Place, places: [Place], candidates: [Size]) -> Bool {
  nearest = found else return candidates.is_empty()
  candidates.has(nearest) and nearest < places.size and every other in candidates {
    other < places.size and gap(place, places[nearest]) <= gap(place, places[other])
  }
}

// The square of the straight distance.
pub spec fn gap(a: Place, b: Place) -> Int { (a.x - b.x) * (a.x - b.x) + (a.y - b.y) * (a.y - b.y) }

// With no more seats than this, it's quicker to measure from each one than to halve them again.
const max_few = 16

// Halves the seats again and again. Each group drops the candidates that can't be nearest to any
// part of it. A k-d tree would be far slower where many candidates are almost equally near, as in a
// ring around the seats.
fn search(edit nearest: [Size?], places: [Place], seats: [Size], candidates: [Size]) {
  proved require nearest.size == places.size
  proved require (every seat in seats { seat < places.size }),
    every seat in candidates { seat < places.size }
  decreases (seats.size, candidates.size)
  claim terminates
  claim every seat in seats { is_nearest(nearest[seat], places[seat], places, candidates) }
  claim every seat, found in nearest { seats.has(seat) or found == (old nearest)[seat] }

  if seats.size <= max_few or candidates.size <= 1 {
    for seat in seats { nearest[seat] = nearest_to(places[seat], places, candidates) }
    return
  }

  bounds = Bounds.around(places, seats)
  favorite = nearest_to(bounds.middle(), places, candidates) else panic("there are candidates")
  var rivals = candidates.filter(seat => bounds.has_place_nearer(places[seat], places[favorite]))

  spec is_one_place = bounds.left == bounds.right and bounds.top == bounds.bottom
  prove if is_one_place { rivals.is_empty() } by {
    prove every seat in candidates { not bounds.has_place_nearer(places[seat], places[favorite]) }
  }

  rivals.push(favorite)

  first = seats.filter(seat => bounds.is_in_first_half(places[seat]))
  second = seats.filter(seat => not bounds.is_in_first_half(places[seat]))

  // Each half is smaller, unless the seats are all in one place. Then only the favorite is left.
  prove is_one_place or (first.size < seats.size and second.size < seats.size)

  // allow(deep-input): Each level halves the width or the height, which have about 60 bits each.
  search(edit nearest, places, first, rivals)
  search(edit nearest, places, second, rivals)
}

fn nearest_to(place: Place, places: [Place], candidates: [Size]) -> Size? {
  proved require every seat in candidates { seat < places.size }
  claim is_nearest(result, place, places, candidates)

  candidates.min_by(seat => squared_distance(place, places[seat]))
}

fn squared_distance(a: Place, b: Place) -> i128 {
  claim result == gap(a, b)

  (across, down) = (i128(a.x - b.x), i128(a.y - b.y))
  across * across + down * down
}

type Bounds { left: Tick, top: Tick, right: Tick, bottom: Tick }

spec fn Bounds.holds(self, place: Place) -> Bool {
  @left <= place.x <= @right and @top <= place.y <= @bottom
}

// There's a seat on each edge.
spec fn Bounds.touches(self, places: [Place], seats: [Size]) -> Bool {
  (any seat in seats { seat < places.size and places[seat].x == @left })
    and (any seat in seats { seat < places.size and places[seat].x == @right })
    and (any seat in seats { seat < places.size and places[seat].y == @top })
    and (any seat in seats { seat < places.size and places[seat].y == @bottom })
}

// Returns the smallest rectangle that holds the seats.
fn Bounds.around(places: [Place], seats: [Size]) -> Bounds {
  proved require not seats.is_empty(), every seat in seats { seat < places.size }
  claim every seat in seats { result.holds(places[seat]) }
  claim result.touches(places, seats)

  start = places[seats[0]]
  var bounds = Bounds { left: start.x, top: start.y, right: start.x, bottom: start.y }
  for seat in seats {
    bounds = Bounds {
      left: min(bounds.left, places[seat].x),
      top: min(bounds.top, places[seat].y),
      right: max(bounds.right, places[seat].x),
      bottom: max(bounds.bottom, places[seat].y),
    }
  }

  bounds
}

fn Bounds.middle(self) -> Place { Place { x: (@left + @right) >> 1, y: (@top + @bottom) >> 1 } }

// The rectangle is cut across its longer side.
fn Bounds.is_in_first_half(self, place: Place) -> Bool {
  if @right - @left >= @bottom - @top { place.x <= @middle().x } else { place.y <= @middle().y }
}

// Says whether any place in the rectangle is nearer to `rival` than to `favorite`. If one is, then
// so is the corner that's furthest in the direction from `favorite` to `rival`.
fn Bounds.has_place_nearer(self, rival: Place, favorite: Place) -> Bool {
  claim result or every place: Place {
    not @holds(place) or gap(place, favorite) <= gap(place, rival)
  }

  corner = Place {
    x: if rival.x > favorite.x { @right } else { @left },
    y: if rival.y > favorite.y { @bottom } else { @top },
  }

  squared_distance(corner, rival) < squared_distance(corner, favorite)
}
