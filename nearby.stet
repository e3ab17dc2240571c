// Finds which of some seats is nearest to each of some others, without measuring every pair.

import ./projection { Patch }

// Where a seat is seen. Whole numbers let distances be compared exactly, and they can't overflow as
// the squares of pixels could.
pub data Place { x: Tick, y: Tick }

// This makes a tick finer than the rounding that the patches already have.
const max_tick = 1 << 60

pub type Tick = Int where -max_tick <= it <= max_tick

// Returns the middle of each patch, with one scale for both directions.
pub fn places_of(patches: [Patch]) -> List<Place> {
  middles = patches.map(patch => patch.middle())
  var reach = 1.0
  for middle in middles { reach = max(reach, max(middle.x.abs(), middle.y.abs())) }
  middles.map(middle => Place { x: tick_at(middle.x / reach), y: tick_at(middle.y / reach) })
}

fn tick_at(fraction: F64) -> Tick {
  (fraction * F64(max_tick)).to_int(-max_tick, max_tick) else panic("a patch is finite")
}

// Seats are indexes into `places`, and into the result. Each of `seats` gets one of the
// `candidates` that are nearest to it, if there are any, and every other seat gets none.
pub fn nearest_to_each(places: [Place], seats: [Size], candidates: [Size]) -> List<Size?> {
  var nearest = List<Size?>.filled(places.size, none)
  search(edit nearest, places, seats, candidates)
  nearest
}

// With no more seats than this, it's quicker to measure from each one than to halve them again.
const max_few = 16

// Halves the seats again and again. Each group drops the candidates that can't be nearest to any
// part of it. A k-d tree would be far slower where many candidates are
// almost equally near, as in a ring around the seats.
fn search(edit nearest: [Size?], places: [Place], seats: [Size], candidates: [Size]) {
  if seats.size <= max_few {
    for seat in seats { nearest[seat] = nearest_to(places[seat], places, candidates) }
    return
  }

  bounds = Bounds.around(places, seats)
  favorite = nearest_to(bounds.middle(), places, candidates) else return
  var rivals = candidates.filter(seat => bounds.has_place_nearer(places[seat], places[favorite]))
  if rivals.is_empty() {
    for seat in seats { nearest[seat] = favorite }
    return
  }

  rivals.push(favorite)
  search(edit nearest, places, seats.filter(seat => bounds.is_in_first_half(places[seat])), rivals)
  search(
    edit nearest,
    places,
    seats.filter(seat => not bounds.is_in_first_half(places[seat])),
    rivals,
  )
}

fn nearest_to(place: Place, places: [Place], candidates: [Size]) -> Size? {
  candidates.min_by(seat => squared_distance(place, places[seat]))
}

fn squared_distance(a: Place, b: Place) -> i128 {
  (across, down) = (i128(a.x - b.x), i128(a.y - b.y))
  across * across + down * down
}

type Bounds { left: Tick, top: Tick, right: Tick, bottom: Tick }

// Returns the smallest rectangle that holds the seats.
fn Bounds.around(places: [Place], seats: [Size]) -> Bounds {
  var bounds = Bounds { left: max_tick, top: max_tick, right: -max_tick, bottom: -max_tick }
  for seat in seats {
    bounds = Bounds {
      left: min(bounds.left, places[seat].x),
      top: min(bounds.top, places[seat].y),
      right: max(bounds.right, places[seat].x),
      bottom: max(bounds.bottom, places[seat].y),
    }
  }

  bounds
}

fn Bounds.middle(self) -> Place { Place { x: (@left + @right) >> 1, y: (@top + @bottom) >> 1 } }

// The rectangle is cut across its longer side.
fn Bounds.is_in_first_half(self, place: Place) -> Bool {
  if @right - @left >= @bottom - @top { place.x <= @middle().x } else { place.y <= @middle().y }
}

// Says whether any place in the rectangle is nearer to `rival` than to `favorite`. If one is, then
// so is the corner that's furthest in the direction from `favorite` to `rival`.
fn Bounds.has_place_nearer(self, rival: Place, favorite: Place) -> Bool {
  corner = Place {
    x: if rival.x > favorite.x { @right } else { @left },
    y: if rival.y > favorite.y { @bottom } else { @top },
  }

  squared_distance(corner, rival) < squared_distance(corner, favorite)
}
