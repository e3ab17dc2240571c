// Decides where on the stand the picture goes, and how large it is.

import vectors { vec2 }
import ./design { Design }
import ./outline { Outline, Side, Spot }
import ./projection { BadView, Coordinate, Patch, Point, Stand, tolerance }

pub type Zoom = F64 where it.is_finite() and it > 0.0, "a zoom must be finite and over 0"

// Puts the picture's point (x, y) on the middle of a seat's card.
pub data Pin {
  // An index into the stand's seats. The seat may be blocked.
  seat: u64,
  // In pixels from the picture's top left corner. The point may be outside the picture.
  x: Coordinate,
  y: Coordinate,
  // How many times as wide and high the picture is as under the whole placement.
  zoom: Zoom,
}

pub type Placement =
  // The picture is centered in the stand's outline, and is as large as fits inside it.
  | whole
  // The picture is enlarged about the same middle until every card is inside it, or until its
  // lettering touches the outline.
  | full
  // The picture goes where the pin says.
  | pinned(Pin)

pub type BadPin =
  // The stand has no seat at this index.
  | no_such_seat(u64)
  // This many marked pixels wouldn't be wholly inside the stand's outline.
  | lettering_off_stand(Size)

BadPin is Shown {
  fn text(self) -> Text {
    match self {
      :no_such_seat(index) => "the stand has no seat at index {index}"
      :lettering_off_stand(count) =>
        "{count.with_noun("marked pixel", "marked pixels")} would be off the stand"
    }
  }
}

pub data Placed {
  // The part of the picture that each seat's card covers, in the order of the stand's seats.
  patches: List<Patch>,
  // How many times as wide and high the picture is as under the whole placement.
  zoom: F64,
}

// Returns the patches that a plan would use with this placement.
export fn place(design: Design, stand: Stand, viewpoint: Point, placement: Placement) -> Placed
    fails BadView | BadPin {
  claim if succeeds { result.patches.size == stand.seats.size }
  claim never panics
  claim terminates

  // **Whole** is what `project` gives, and a view that it refuses is refused under any placement.
  claim if projection.project(stand, viewpoint, design.width, design.height) returns projected {
    if placement is :whole {
      succeeds and identical(result.patches, projected) and result.zoom == 1.0
    }
  } else {
    fails BadView
  }

  // **Only a pin** is refused for its seat or its lettering, and a seat that's there isn't missing.
  claim if placement is :pinned(pin) {
    (if succeeds { pin.seat < stand.seats.size and result.zoom == pin.zoom })
      and (if fails BadPin.no_such_seat(index) { index == pin.seat and index >= stand.seats.size })
      and (if fails BadPin.lettering_off_stand(count) { count > 0 and pin.seat < stand.seats.size })
  } else {
    succeeds or fails BadView
  }

  whole = projection.project(stand, viewpoint, design.width, design.height)
  match placement {
    :whole => Placed { patches: whole, zoom: 1.0 }
    :full => enlarged(whole, design)
    :pinned(pin) => pinned(whole, design, pin)
  }
}

// Blocking or flagging seats, or renaming rows, never moves the picture, and doesn't decide whether
// it's refused.
pub proof fn only_positions_matter(
  design: Design,
  a: Stand,
  b: Stand,
  viewpoint: Point,
  placement: Placement,
) {
  require identical(a.card, b.card), a.seats.size == b.seats.size
  require every index, seat in a.seats { identical(seat.position, b.seats[index].position) }
  claim (place(design, a, viewpoint, placement) fails)
    == (place(design, b, viewpoint, placement) fails)
  claim if place(design, a, viewpoint, placement) returns first
      and place(design, b, viewpoint, placement) returns second {
    identical(first, second)
  }

  projection.only_positions_matter(a, b, viewpoint, design.width, design.height)
}

// Here and below, `whole` is the patches under the whole placement.
fn enlarged(take whole: List<Patch>, design: Design) -> Placed fails BadView {
  if whole.is_empty() { return Placed { patches: whole, zoom: 1.0 } }

  bounds = projection.bounds_of(whole)
  if not bounds.is_finite() { fail :out_of_scale }

  middle = size_of(design).scale(0.5)
  furthest = vec2(bounds.right, bounds.bottom).max(size_of(design) - vec2(bounds.left, bounds.top))
  to_cover = (furthest - middle).over(middle).max_abs_component()
  zoom = min(to_cover, zoom_to_touch(projection.sides_around(whole), middle, design))

  // A card that falls right between two pixels mustn't change color just because of rounding.
  if (zoom - 1.0) * size_of(design).max_abs_component() < tolerance {
    return Placed { patches: whole, zoom: 1.0 }
  }

  if is_too_extreme(zoom, middle, bounds, design) { fail :out_of_scale }
  move = Move { anchor: middle, point: middle, zoom }
  Placed { patches: whole.map(patch => move.patch(patch)), zoom }
}

// Returns the zoom about `middle` at which the lettering first touches a side. It's infinite if
// there's no lettering.
fn zoom_to_touch(sides: [Side], middle: Spot, design: Design) -> F64 {
  corners = outline_of_lettering(design).corners.map(corner => corner - middle)
  var zoom = F64.infinity()
  for side in sides {
    var reach = 0.0
    for corner in corners { reach = max(reach, side.outward.dot(corner)) }
    if reach > 0.0 { zoom = min(zoom, side.room_from(middle) / reach) }
  }

  zoom
}

// A row can only have a corner of the outline if its lettering sticks out past that of all the rows
// above it, or of all those below. That leaves a few thousand to sort, even in a very tall design.
fn outline_of_lettering(design: Design) -> Outline {
  var spots = List<Spot>()
  for is_upward in [false, true] {
    var leftmost: Int = design.width, rightmost = -1
    for step in 0..design.height {
      row = if is_upward { design.height - 1 - step } else { step }
      first = design.row(row).find_where(pixel => pixel.is_lettering) else continue
      last = design.row(row).find_last_where(pixel => pixel.is_lettering) else continue
      if first < leftmost or last > rightmost {
        stretch = Patch {
          left: F64(first),
          top: F64(row),
          right: F64(last + 1),
          bottom: F64(row + 1),
        }

        spots.extend(stretch.corners())
        leftmost = min(leftmost, first)
        rightmost = max(rightmost, last)
      }
    }
  }

  Outline.around(spots)
}

fn pinned(whole: [Patch], design: Design, pin: Pin) -> Placed fails BadView | BadPin {
  if whole.is_empty() { fail BadPin.no_such_seat(pin.seat) }

  (point, bounds) = (vec2(pin.x, pin.y), projection.bounds_of(whole))
  if is_too_extreme(pin.zoom, point, bounds, design) { fail BadView.out_of_scale }
  if pin.seat >= u64(whole.size) { fail BadPin.no_such_seat(pin.seat) }

  move = Move { anchor: whole[Int(pin.seat)].middle(), point, zoom: pin.zoom }
  sides = projection.sides_around(whole).map(side => move.side(side))
  off_stand = marked_off_stand(design, sides, move.patch(bounds))
  if off_stand > 0 { fail BadPin.lettering_off_stand(off_stand) }

  Placed { patches: whole.map(patch => move.patch(patch)), zoom: pin.zoom }
}

// Counts the marked pixels that aren't wholly inside the outline that has these sides and bounds.
fn marked_off_stand(design: Design, sides: [Side], bounds: Patch) -> Size {
  // The columns of each row that are inside. The bounds stand in for the level sides.
  var inside = List.filled_by(design.height, row => {
    is_between = bounds.top - tolerance < F64(row) and F64(row + 1) < bounds.bottom + tolerance
    Columns { start: 0, end: if is_between { design.width } else { 0 } }
  })

  // A side can only cut the rows that it passes, so this takes about two steps for each row.
  for side in sides {
    first = (min(side.start.y, side.end.y) - 1.0).to_int_clamped(0, design.height)
    end = (max(side.start.y, side.end.y) + 2.0).to_int_clamped(0, design.height)
    for row in first..end { inside[row] = inside[row].cut_by(side, row) }
  }

  var count = 0
  for row, columns in inside {
    for column, pixel in design.row(row) {
      if pixel.is_lettering and not (columns.start <= column < columns.end) { count += 1 }
    }
  }

  count
}

// There are none if `end` isn't after `start`.
type Columns { start: Size, end: Size }

// Drops the columns whose pixels in this row stick out past the side.
fn Columns.cut_by(self, side: Side, row: Size) -> Columns {
  if side.outward.x == 0.0 { return self }

  // A pixel sticks out first at its bottom if the side faces down, and otherwise at its top.
  y = F64(if side.outward.y > 0.0 { row + 1 } else { row })
  limit = side.start.x + (side.room_from(vec2(side.start.x, y)) + tolerance) / side.outward.x
  if side.outward.x > 0.0 {
    Columns { ..self, end: limit.floor().to_int_clamped(0, @end) }
  } else {
    Columns { ..self, start: limit.ceil().to_int_clamped(@start, max(@start, @end)) }
  }
}

// Says whether a patch could overflow with `point` anywhere on the stand, or the whole stand would
// round to nothing beside the picture.
fn is_too_extreme(zoom: F64, point: Spot, bounds: Patch, design: Design) -> Bool {
  span = bounds.size().map(length => length / zoom)
  size = size_of(design)
  not (point.abs() + span.scale(2.0)).is_finite()
    or size.x + span.x == size.x
    or size.y + span.y == size.y
}

fn size_of(design: Design) -> Spot { vec2(F64(design.width), F64(design.height)) }

// Converts pixels of the whole placement to those of another, where `point` is at `anchor`.
type Move { anchor: Spot, point: Spot, zoom: F64 }

fn Move.spot(self, spot: Spot) -> Spot { @point + (spot - @anchor).map(offset => offset / @zoom) }

fn Move.patch(self, patch: Patch) -> Patch {
  (start, end) = (@spot(vec2(patch.left, patch.top)), @spot(vec2(patch.right, patch.bottom)))
  Patch { left: start.x, top: start.y, right: end.x, bottom: end.y }
}

fn Move.side(self, side: Side) -> Side {
  Side { ..side, start: @spot(side.start), end: @spot(side.end) }
}
