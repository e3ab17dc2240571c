// Decides where on the stand the picture goes, and how large it is.

import vectors { vec2 }
import ./design { Design }
import ./outline { Outline, Side, Spot }
import ./projection { BadView, Patch, Point, Stand, tolerance }

pub type Placement =
  // The picture is centered in the stand's outline, and is as large as fits inside it.
  | whole
  // The picture is enlarged about the same middle until every card is inside it, or until its
  // lettering touches the outline.
  | full

pub data Placed {
  // The part of the picture that each seat's card covers, in the order of the stand's seats.
  patches: List<Patch>,
  // How many times as wide and high the picture is as under the whole placement.
  zoom: F64,
}

// Returns the patches that a plan would use with this placement.
export fn place(design: Design, stand: Stand, viewpoint: Point, placement: Placement) -> Placed
    fails BadView {
  whole = projection.project(stand, viewpoint, design.width, design.height)
  match placement {
    :whole => Placed { patches: whole, zoom: 1.0 }
    :full => enlarged(whole, design)
  }
}

// Here and below, `whole` is the patches under the whole placement.
fn enlarged(take whole: List<Patch>, design: Design) -> Placed fails BadView {
  if whole.is_empty() { return Placed { patches: whole, zoom: 1.0 } }

  bounds = projection.bounds_of(whole)
  if not bounds.is_finite() { fail :out_of_scale }

  middle = size_of(design).scale(0.5)
  furthest = vec2(bounds.right, bounds.bottom).max(size_of(design) - vec2(bounds.left, bounds.top))
  to_cover = (furthest - middle).over(middle).max_abs_component()
  zoom = min(to_cover, zoom_to_touch(projection.sides_around(whole), middle, design))

  // A card that falls right between two pixels mustn't change color just because of rounding.
  if (zoom - 1.0) * size_of(design).max_abs_component() < tolerance {
    return Placed { patches: whole, zoom: 1.0 }
  }

  if is_too_extreme(zoom, middle, bounds, design) { fail :out_of_scale }
  move = Move { anchor: middle, point: middle, zoom }
  Placed { patches: whole.map(patch => move.patch(patch)), zoom }
}

// Returns the zoom about `middle` at which the lettering first touches a side. It's infinite if
// there's no lettering.
fn zoom_to_touch(sides: [Side], middle: Spot, design: Design) -> F64 {
  corners = outline_of_lettering(design).corners.map(corner => corner - middle)
  var zoom = F64.infinity()
  for side in sides {
    var reach = 0.0
    for corner in corners { reach = max(reach, side.outward.dot(corner)) }
    if reach > 0.0 { zoom = min(zoom, side.room_from(middle) / reach) }
  }

  zoom
}

// A row can only have a corner of the outline if its lettering sticks out past that of all the rows
// above it, or of all those below. That leaves a few thousand to sort, even in a very tall design.
fn outline_of_lettering(design: Design) -> Outline {
  var spots = List<Spot>()
  for is_upward in [false, true] {
    var leftmost: Int = design.width, rightmost = -1
    for step in 0..design.height {
      row = if is_upward { design.height - 1 - step } else { step }
      first = design.row(row).find_where(pixel => pixel.is_lettering) else continue
      last = design.row(row).find_last_where(pixel => pixel.is_lettering) else continue
      if first < leftmost or last > rightmost {
        stretch = Patch {
          left: F64(first),
          top: F64(row),
          right: F64(last + 1),
          bottom: F64(row + 1),
        }

        spots.extend(stretch.corners())
        leftmost = min(leftmost, first)
        rightmost = max(rightmost, last)
      }
    }
  }

  Outline.around(spots)
}

// Says whether a patch could overflow with `point` anywhere on the stand, or the whole stand would
// round to nothing beside the picture.
fn is_too_extreme(zoom: F64, point: Spot, bounds: Patch, design: Design) -> Bool {
  span = bounds.size().map(length => length / zoom)
  size = size_of(design)
  not (point.abs() + span.scale(2.0)).is_finite()
    or size.x + span.x == size.x
    or size.y + span.y == size.y
}

fn size_of(design: Design) -> Spot { vec2(F64(design.width), F64(design.height)) }

// Converts pixels of the whole placement to those of another, where `point` is at `anchor`.
type Move { anchor: Spot, point: Spot, zoom: F64 }

fn Move.spot(self, spot: Spot) -> Spot { @point + (spot - @anchor).map(offset => offset / @zoom) }

fn Move.patch(self, patch: Patch) -> Patch {
  (start, end) = (@spot(vec2(patch.left, patch.top)), @spot(vec2(patch.right, patch.bottom)))
  Patch { left: start.x, top: start.y, right: end.x, bottom: end.y }
}
