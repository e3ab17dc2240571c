// Works out which part of the picture each seat's card covers, for someone at the viewpoint.

import vectors { Vec3, vec2, vec3 }
import ./outline { Outline, Spot }

pub type Coordinate = F64 where it.is_finite(), "a coordinate must be a finite number"
pub type Length = F64 where it.is_finite() and it > 0.0, "a length must be finite and over 0"
pub type PixelCount = Size where it >= 1, "a picture must be at least one pixel wide and high"

// A position in the stadium. Seen from above, x points east and y points north, and z is the
// height. Any unit will do, such as meters, if every position and length uses it.
pub data Point { x: Coordinate, y: Coordinate, z: Coordinate }

pub data Seat {
  // Seats with the same row share a bundle, so include the sector, as in "North 12".
  row: Text,
  position: Point,
  // A blocked seat gets no card.
  is_blocked: Bool,
  // A seat that's hard to see gets a card, but the clear seats get a scarce color before it does.
  // Lettering still comes before background.
  is_hard_to_see: Bool = false,
}

// The size of every card, and how far above its seat its middle is held.
pub data Card { width: Length, height: Length, lift: Coordinate }

// The seats that the picture is spread over, in any order.
pub data Stand { seats: List<Seat>, card: Card }

// The rectangle that a card covers, in pixels from the picture's top left corner. It may lie partly
// or wholly outside the picture.
pub data Patch { left: F64, top: F64, right: F64, bottom: F64 }

// Anything that's out of a patch or the outline by less than this many pixels is inside it, so that
// rounding can't decide.
pub const tolerance = 1e-6

pub type BadView =
  // The viewpoint is at the middle of the stand, or straight above or below it.
  | no_direction
  // The seat at this index isn't in front of someone who faces the middle of the stand.
  | seat_out_of_view(Size)
  // The sizes and distances, or the zoom, are too large or too small to compute with.
  | out_of_scale

BadView is Shown {
  fn text(self) -> Text {
    match self {
      :no_direction => "the viewpoint is at, above or below the middle of the stand"
      :seat_out_of_view(index) => "the seat at index {index} isn't in front of the viewpoint"
      :out_of_scale => "the sizes and distances are too large or too small to compute with"
    }
  }
}

// Returns each seat's patch of a picture that's `width` by `height` pixels. The stand's outline
// is the shape of a rubber band around all the cards, as they're seen. The picture's middle is at
// the center of that area, and it's as large as fits inside the outline without being stretched.
export fn project(
  stand: Stand,
  viewpoint: Point,
  width: PixelCount,
  height: PixelCount,
) -> List<Patch> fails BadView {
  claim if succeeds { result.size == stand.seats.size }
  claim never panics
  claim terminates

  // Blocked seats count too, so that blocking one doesn't move the picture.
  offsets = stand.seats.map(seat => offset_of_card(seat, stand.card, viewpoint))
  patches_of(offsets, stand.card, width, height)
}

// Blocking or flagging seats, or renaming rows, changes no patch, and doesn't decide whether a view
// is refused.
pub proof fn only_positions_matter(
  a: Stand,
  b: Stand,
  viewpoint: Point,
  width: PixelCount,
  height: PixelCount,
) {
  require identical(a.card, b.card), a.seats.size == b.seats.size
  require every index, seat in a.seats { identical(seat.position, b.seats[index].position) }
  claim (project(a, viewpoint, width, height) fails) == (project(b, viewpoint, width, height) fails)
  claim if project(a, viewpoint, width, height) returns first
      and project(b, viewpoint, width, height) returns second {
    identical(first, second)
  }
}

// Each offset is from the viewpoint to the middle of a card.
fn patches_of(
  offsets: [Vec3<F64>],
  card: Card,
  width: PixelCount,
  height: PixelCount,
) -> List<Patch> fails BadView {
  if offsets.is_empty() { return [] }

  camera = Camera.facing(middle_of(offsets))
  var seen = List<Patch>()
  for index, offset in offsets {
    seen.push(camera.see(offset, card) else fail BadView.seat_out_of_view(index))
  }

  patches = fit(seen, F64(width), F64(height)) else fail BadView.out_of_scale
  if not patches.all(patch => patch.is_finite()) { fail BadView.out_of_scale }
  patches
}

fn offset_of_card(seat: Seat, card: Card, viewpoint: Point) -> Vec3<F64> {
  at = seat.position
  vec3(at.x - viewpoint.x, at.y - viewpoint.y, at.z + card.lift - viewpoint.z)
}

fn middle_of(points: [Vec3<F64>]) -> Vec3<F64> {
  var total = Vec3<F64>.zero()
  for point in points { total = total + point }
  total.scale(1.0 / F64(points.size))
}

// Three directions at right angles, each of length 1.
type Camera { ahead: Vec3<F64>, right: Vec3<F64>, down: Vec3<F64> }

// Returns a camera that looks along `direction` and keeps the horizon level.
fn Camera.facing(direction: Vec3<F64>) -> Camera fails BadView {
  if not direction.length().is_finite() { fail :out_of_scale }

  // Rounding leaves a trace of a horizontal direction, which mustn't decide which way is up.
  if direction.xy().length() <= 1e-9 * direction.z.abs() { fail :no_direction }

  ahead = direction.normalize() else fail :out_of_scale
  right = ahead.cross(vec3(0.0, 0.0, 1.0)).normalize() else fail :out_of_scale
  Camera { ahead, right, down: ahead.cross(right) }
}

// Returns where a card appears on a screen that's one unit ahead, or none if it isn't in front. The
// card is taken to face the camera.
fn Camera.see(self, offset: Vec3<F64>, card: Card) -> Patch? {
  depth = offset.dot(@ahead)
  if depth <= 0.0 { return none }

  (x, y) = (offset.dot(@right), offset.dot(@down))
  Patch {
    left: (x - card.width / 2.0) / depth,
    top: (y - card.height / 2.0) / depth,
    right: (x + card.width / 2.0) / depth,
    bottom: (y + card.height / 2.0) / depth,
  }
}

// Converts patches on the camera's screen to pixels. One scale serves both directions, which keeps
// the picture in proportion. Returns none if the outline is too thin to compute with.
fn fit(seen: [Patch], width: F64, height: F64) -> List<Patch>? {
  require not seen.is_empty()

  // The outline is found in fractions of the bounds, so that its area can't overflow.
  bounds = bounds_of(seen)
  size = bounds.size()
  center = vec2(bounds.left + bounds.right, bounds.top + bounds.bottom).scale(0.5)
  corners = seen.flat_map(patch => patch.corners())
  outline = Outline.around(corners.map(corner => (corner - center).over(size).map(snapped)))
  middle = outline.middle()
  scale = try outline.scale_to_hold(middle, vec2(width, height).over(size))

  origin_x = width / 2.0 - scale * (center.x + middle.x * size.x)
  origin_y = height / 2.0 - scale * (center.y + middle.y * size.y)
  seen.map(patch => Patch {
    left: origin_x + scale * patch.left,
    top: origin_y + scale * patch.top,
    right: origin_x + scale * patch.right,
    bottom: origin_y + scale * patch.bottom,
  })
}

// Moves a fraction onto the edge of the bounds if only rounding keeps it off. A stand that looks
// like a rectangle then has exactly that outline. Its cards often fall right between two pixels,
// where the last digit would decide their colors.
fn snapped(fraction: F64) -> F64 {
  if fraction.abs() > 0.5 - 1e-9 { F64.copysign(0.5, fraction) } else { fraction }
}

pub fn Patch.middle(self) -> Spot { vec2(@left / 2.0 + @right / 2.0, @top / 2.0 + @bottom / 2.0) }

pub fn Patch.size(self) -> Spot { vec2(@right - @left, @bottom - @top) }

pub fn Patch.corners(self) -> List<Spot> {
  [vec2(@left, @top), vec2(@right, @top), vec2(@left, @bottom), vec2(@right, @bottom)]
}

// Returns the sides of the outline around the patches, in pixels.
pub fn sides_around(patches: [Patch]) -> List<outline.Side> {
  require not patches.is_empty()

  // As in `fit`, fractions of the bounds can't overflow.
  size = bounds_of(patches).size()
  corners = patches.flat_map(patch => patch.corners())
  Outline.around(corners.map(corner => corner.over(size))).sides(size)
}

// Returns the smallest rectangle that holds all of the patches.
pub fn bounds_of(patches: [Patch]) -> Patch {
  require not patches.is_empty()

  var bounds = patches[0]
  for patch in patches { bounds = bounds.joined(patch) }
  bounds
}

fn Patch.joined(self, other: Patch) -> Patch {
  Patch {
    left: min(@left, other.left),
    top: min(@top, other.top),
    right: max(@right, other.right),
    bottom: max(@bottom, other.bottom),
  }
}

pub fn Patch.is_finite(self) -> Bool {
  (@right - @left).is_finite() and (@bottom - @top).is_finite()
}
