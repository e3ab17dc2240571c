import ./helpers { origin, stand_of, unit_card, wall }

// Each edge may be out by a millionth of a pixel.
fn is_about_at(patch: Patch, left: F64, top: F64, right: F64, bottom: F64) -> Bool {
  errors = [patch.left - left, patch.top - top, patch.right - right, patch.bottom - bottom]
  errors.all(error => error.abs() < 1e-6)
}

test "the picture is upright and isn't mirrored" {
  patches = project(wall(2, 2), origin, 20, 20)
  expect is_about_at(patches[0], 0.0, 0.0, 10.0, 10.0)
  expect is_about_at(patches[1], 10.0, 0.0, 20.0, 10.0)
  expect is_about_at(patches[2], 0.0, 10.0, 10.0, 20.0)
  expect is_about_at(patches[3], 10.0, 10.0, 20.0, 20.0)
}

test "from the other side, left and right change places" {
  patches = project(wall(2, 2), Point { ..origin, y: 200.0 }, 20, 20)
  expect is_about_at(patches[0], 10.0, 0.0, 20.0, 10.0)
}

test "a picture of another shape is centered, and isn't cropped or stretched" {
  expect is_about_at(project(wall(2, 2), origin, 20, 10)[0], 0.0, -5.0, 10.0, 5.0)
  expect is_about_at(project(wall(2, 2), origin, 10, 20)[0], -5.0, 0.0, 5.0, 10.0)
}

test "on a wedge, the picture is centered where the outline balances, and reaches its slope" {
  var positions = List<(F64, F64, F64)>()
  for z in 0..=3 {
    for x in 0..=3 - z { positions.push((F64(x), 100.0, F64(z))) }
  }

  patches = project(stand_of(positions), Point { x: 1.0, y: 0.0, z: 1.0 }, 41, 41)
  expect is_about_at(patches[0], -16.5, 34.5, 6.5, 57.5)
  expect is_about_at(patches[5], 6.5, 11.5, 29.5, 34.5)
}

test "one card holds the whole picture" {
  stand = stand_of([(0.0, 100.0, 0.0)], Card { ..unit_card, width: 2.0 })
  expect is_about_at(project(stand, origin, 10, 10)[0], -5.0, 0.0, 15.0, 10.0)
}

test "a card that's twice as far away covers half as much each way" {
  patches = project(stand_of([(0.0, 50.0, 0.0), (0.0, 100.0, 0.0)]), origin, 20, 20)
  expect is_about_at(patches[0], 0.0, 0.0, 20.0, 20.0)
  expect is_about_at(patches[1], 5.0, 5.0, 15.0, 15.0)
}

test "it's the lifted card that's seen, and not the seat" {
  stand = stand_of([(0.0, 50.0, -2.0), (0.0, 100.0, -2.0)])
  patches = project(Stand { ..stand, card: Card { ..unit_card, lift: 2.0 } }, origin, 20, 20)
  expect is_about_at(patches[1], 5.0, 5.0, 15.0, 15.0)
}

test "seats on one line of sight share a spot, whichever way the stand faces" (
  degrees: u8,
  rise: i8,
) {
  angle = (F64(degrees) * 1.4).to_radians()
  (x, y, z) = (100.0 * angle.cos(), 100.0 * angle.sin(), F64(rise) / 4.0)
  stand = stand_of([(x, y, z), (1.5 * x, 1.5 * y, 1.5 * z), (x + y / 4.0, y - x / 4.0, z)])
  [near, far, to_the_right] = project(stand, origin, 300, 100) else panic("three seats")
  expect (near.left + near.right - far.left - far.right).abs() < 1e-6
  expect (near.top + near.bottom - far.top - far.bottom).abs() < 1e-6
  expect to_the_right.left > near.right
}

test "blocking a seat doesn't move the picture" {
  stand = wall(2, 2, blocked: [0, 2])
  expect project(stand, origin, 20, 20) == project(wall(2, 2), origin, 20, 20)
}

test "a stand with no seats has no patches" {
  expect project(stand_of([]), origin, 1, 1).is_empty()
}

test "a viewpoint that can't see the picture is refused" {
  over_the_middle = Point { x: 0.0, y: 100.0, z: each(0.0, 50.0) }
  expect project(wall(2, 2), over_the_middle, 1, 1) fails :no_direction

  around = stand_of([(0.0, 100.0, 0.0), (5.0, each(0.0, -1.0), 0.0), (-5.0, 100.0, 0.0)])
  expect project(around, origin, 1, 1) fails :seat_out_of_view(1)
}

test "a viewpoint that's nearly overhead is accepted, unless only rounding keeps it off" {
  z = each(50.0, -50.0)
  on_the_floor = stand_of([(0.1, 0.0, 0.0), (0.2, 0.0, 0.0), (-0.3, 0.0, 0.0)])
  expect project(on_the_floor, Point { ..origin, z }, 1, 1) fails :no_direction

  patches = project(on_the_floor, Point { x: 0.0, y: -0.001, z }, 1, 1)
  expect patches[2].left < patches[0].left < patches[1].left
}

type Nearby = Int where -4 <= it <= 4

// Whole numbers make the model exact. The viewpoint is among the seats, so many views are bad.
test "a view is refused just when it has no direction, or a seat isn't in front" (
  nearby: [(Nearby, Nearby, Nearby); 4],
) {
  positions = nearby[..each(1..=4)]
  stand = stand_of(positions.map(((x, y, z)) => (F64(x), F64(y), F64(z))))
  (east, north, up) =
    (positions.sum(at => at.0), positions.sum(at => at.1), positions.sum(at => at.2))
  depths = positions.map(((x, y, z)) => x * east + y * north + z * up)
  if east == 0 and north == 0 {
    expect project(stand, origin, 3, 2) fails :no_direction
  } else if depths.find_where(depth => depth <= 0) is some(first) {
    // Rounding decides for a seat that's exactly beside the viewer.
    if depths[first] < 0 {
      expect project(stand, origin, 3, 2) fails :seat_out_of_view(index) and index == first
    }
  } else {
    expect project(stand, origin, 3, 2) succeeds
  }
}

test "numbers that overflow are refused" {
  expect project(stand_of([(0.0, 1e308, 0.0), (1.0, 1e308, 0.0)]), origin, 1, 1) fails :out_of_scale

  specks = stand_of([(0.0, 100.0, 0.0)], Card { ..unit_card, width: 1e-320 })
  expect project(specks, origin, 1, 1) fails :out_of_scale
}

test "a square stays square and level, however its seats recede" (
  degrees: u8,
  tilt: i8,
  recess: u8,
) {
  (heading, pitch) = ((F64(degrees) * 1.4).to_radians(), (F64(tilt) / 2.0).to_radians())

  // Opposite corners recede equally, so the middle of the stand stays straight ahead.
  near = 100.0
  far = near + F64(recess)
  corners = [(-0.2, 0.2, near), (0.2, 0.2, far), (-0.2, -0.2, far), (0.2, -0.2, near)]
  stand = stand_of(corners.map(((right, up, depth)) => {
    ahead = pitch.cos() - up * pitch.sin()
    x = ahead * heading.sin() + right * heading.cos()
    y = ahead * heading.cos() - right * heading.sin()
    (depth * x, depth * y, depth * (pitch.sin() + up * pitch.cos()))
  }))

  // The cards' middles are 40 near cards apart. The far cards look smaller, so it's their outer
  // corners that the picture reaches.
  near_size = 41.0 / (40.0 + near / far)
  (low, high) = (20.5 - 20.0 * near_size, 20.5 + 20.0 * near_size)
  middles = [(low, low), (high, low), (low, high), (high, high)]
  for index, patch in project(stand, origin, 41, 41) {
    (x, y) = middles[index]
    half = 0.5 * near_size * near / corners[index].2
    expect is_about_at(patch, x - half, y - half, x + half, y + half)
  }
}

// A slow model of the outline, which never builds it. A point is inside if it's between two lines
// that each join two corners of the patches.
type Model { corners: List<(F64, F64)> }

fn Model.of(patches: [Patch]) -> Model {
  var corners = List<(F64, F64)>()
  for patch in patches {
    for x in [patch.left, patch.right] { corners.extend([(x, patch.top), (x, patch.bottom)]) }
  }

  Model { corners }
}

// Returns the outline's top and bottom at `x`. Beside the outline, the top is below the bottom.
fn Model.span_at(self, x: F64) -> (F64, F64) {
  var top = F64.infinity(), bottom = -F64.infinity()
  for (x0, y0) in @corners {
    for (x1, y1) in @corners {
      if x0 <= x <= x1 and x0 < x1 {
        y = y0 + (y1 - y0) * ((x - x0) / (x1 - x0))
        top = min(top, y)
        bottom = max(bottom, y)
      }
    }
  }

  (top, bottom)
}

// Says whether the picture would be inside the outline with `margin` more pixels on each side.
fn Model.holds(self, width: F64, height: F64, margin: F64) -> Bool {
  [-margin, width + margin].all(x => {
    (top, bottom) = @span_at(x)
    top <= -margin and height + margin <= bottom
  })
}

// Cuts the outline into a strip between each corner and the next. A strip's edges are straight, so
// Simpson's rule weighs it exactly.
fn Model.balance_point(self) -> (F64, F64) {
  cuts = @corners.map(corner => corner.0).sorted_by(x => x)
  var area = 0.0, moment_x = 0.0, moment_y = 0.0
  for index in 1..cuts.size {
    (left, right) = (cuts[index - 1], cuts[index])
    for (x, weight) in [(left, 1.0), ((left + right) / 2.0, 4.0), (right, 1.0)] {
      (top, bottom) = @span_at(x)
      part = weight * (right - left) * (bottom - top)
      area += part
      moment_x += part * x
      moment_y += part * (top + bottom) / 2.0
    }
  }

  (moment_x / area, moment_y / area)
}

fn expect_placed_by_the_rule(stand: Stand, viewpoint: Point, width: Size, height: Size) {
  patches = project(stand, viewpoint, width, height)
  model = Model.of(patches)
  expect model.holds(F64(width), F64(height), -1e-6)
  expect not model.holds(F64(width), F64(height), 1e-6)

  (x, y) = model.balance_point()
  expect (x - F64(width) / 2.0).abs() < 1e-6 and (y - F64(height) / 2.0).abs() < 1e-6

  for patch in patches {
    shape = (patch.right - patch.left) / (patch.bottom - patch.top)
    expect (shape - stand.card.width / stand.card.height).abs() < 1e-6
  }
}

type Side = Int where 1 <= it <= 50
type SeatCount = Int where 1 <= it <= 8

test "on any stand, the picture is centered in the outline, and as large as fits inside it" (
  positions: [(i8, i8, i8); 8],
  count: SeatCount,
  eye: (i8, i8),
  card_size: (Side, Side),
  width: Side,
  height: Side,
) {
  stand = Stand {
    ..stand_of(positions[..count].map(((x, y, z)) => {
      (F64(x) / 4.0, 150.0 + F64(y) / 4.0, F64(z) / 4.0)
    })),
    card: Card { width: F64(card_size.0) / 10.0, height: F64(card_size.1) / 10.0, lift: 2.0 },
  }

  viewpoint = Point { x: F64(eye.0), y: 0.0, z: F64(eye.1) }
  expect_placed_by_the_rule(stand, viewpoint, width, height)
}

// A slow model of the view, by turning the stadium and not by a camera's axes. It returns how far
// each card is to the right, down and ahead, for someone who faces the cards' mean position.
fn as_seen(stand: Stand, eye: Point) -> List<(F64, F64, F64)> {
  cards = stand.seats.map(seat => {
    at = seat.position
    (at.x - eye.x, at.y - eye.y, at.z + stand.card.lift - eye.z)
  })

  (east, north, up) = (cards.sum(at => at.0), cards.sum(at => at.1), cards.sum(at => at.2))
  (heading, pitch) = (east.atan2(north), up.atan2(east.hypot(north)))
  cards.map(((x, y, z)) => {
    right = x * heading.cos() - y * heading.sin()
    level = x * heading.sin() + y * heading.cos()
    (right, level * pitch.sin() - z * pitch.cos(), level * pitch.cos() + z * pitch.sin())
  })
}

test "from any side of any stand, the patches are what's seen, but for one scale and one shift" (
  positions: [(i8, i8, i8); 8],
  count: SeatCount,
  degrees: u8,
  eye_height: i8,
  lift: i8,
  card_size: (Side, Side),
) {
  (width, height) = (F64(card_size.0) / 10.0, F64(card_size.1) / 10.0)
  stand = Stand {
    ..stand_of(positions[..count].map(((x, y, z)) => (F64(x) / 4.0, F64(y) / 4.0, F64(z) / 4.0))),
    card: Card { width, height, lift: F64(lift) / 16.0 },
  }

  (x, y, z) = facing(degrees, 0.0, F64(eye_height))
  eye = Point { x, y, z }
  (patches, seen) = (project(stand, eye, 30, 20), as_seen(stand, eye))

  // The first card gives the scale and the shift, and the rest have to agree with it.
  scale = (patches[0].right - patches[0].left) * seen[0].2 / width
  expect scale > 0.0
  shift_x = patches[0].left - scale * (seen[0].0 - width / 2.0) / seen[0].2
  shift_y = patches[0].top - scale * (seen[0].1 - height / 2.0) / seen[0].2
  for index, (right, down, ahead) in seen {
    size = scale / ahead
    (left, top) = (shift_x + size * (right - width / 2.0), shift_y + size * (down - height / 2.0))
    expect is_about_at(patches[index], left, top, left + size * width, top + size * height)
  }
}

// The cards touch, so rounding leaves many corners just apart, or just off one line.
test "on any part of a grid, whichever way it faces, the picture is placed by the same rule" (
  has_seat: [Bool; 12],
  degrees: u8,
  width: Side,
  height: Side,
) {
  cells = List.filled_by(12, cell => cell).filter(cell => has_seat[cell])
  if cells.is_empty() { return }

  across = F64(cells.sum(cell => cell % 4)) / F64(cells.size)
  up = F64(cells.sum(cell => cell / 4)) / F64(cells.size)
  positions = cells.map(cell => facing(degrees, F64(cell % 4) - across, F64(cell / 4) - up))
  expect_placed_by_the_rule(stand_of(positions), origin, width, height)
}

// Returns a position on a wall that's 100 from the origin and faces it.
fn facing(degrees: u8, right: F64, up: F64) -> (F64, F64, F64) {
  heading = (F64(degrees) * 1.4).to_radians()
  (100.0 * heading.sin() + right * heading.cos(), 100.0 * heading.cos() - right * heading.sin(), up)
}

test "blocking any seats of any stand doesn't move the picture" (positions: [(i8, i8, i8, Bool)]) {
  open = stand_of(positions.map(((x, y, z, _)) => (F64(x), 500.0 + F64(y), F64(z))))
  var blocked = copy open
  for index, seat in positions { blocked.seats[index].is_blocked = seat.3 }
  expect project(blocked, origin, 30, 20) == project(open, origin, 30, 20)
}

test "a stand that looks like a rectangle is fitted as one, to the last digit" (
  columns: SeatCount,
  rows: SeatCount,
  degrees: u8,
  width: Side,
  height: Side,
) {
  offsets = List.filled_by(columns * rows, cell => {
    right = F64(cell % columns) - F64(columns - 1) / 2.0
    (x, y, z) = facing(degrees, right, F64(cell / columns) - F64(rows - 1) / 2.0)
    vec3(x, y, z)
  })

  camera = Camera.facing(middle_of(offsets))
  seen = offsets.filter_map(offset => camera.see(offset, unit_card))
  var all = seen[0]
  for patch in seen { all = all.joined(patch) }
  scale = max(F64(width) / (all.right - all.left), F64(height) / (all.bottom - all.top))

  patches = project(stand_of(offsets.map(at => (at.x, at.y, at.z))), origin, width, height)
  for index, patch in patches {
    expect patch.left
      == F64(width) / 2.0 - scale * (all.left + all.right) / 2.0 + scale * seen[index].left
    expect patch.top
      == F64(height) / 2.0 - scale * (all.top + all.bottom) / 2.0 + scale * seen[index].top
  }
}

test "a thin stand, or one in any unit, is placed by the same rule" {
  unit = each(1e-100, 1e-3, 1.0, 1e3, 1e100)
  positions =
    each([(0.0, 0.0), (150.0, 0.0)], [(0.0, 0.0), (0.0, 60.0)], [(0.0, 0.0), (150.0, 60.0)])
  stand = Stand {
    ..stand_of(positions.map(((x, z)) => (x * unit, 100.0 * unit, z * unit))),
    card: Card { width: 0.2 * unit, height: 0.2 * unit, lift: 0.0 },
  }

  expect_placed_by_the_rule(stand, origin, 4, 1)
}

test "a seat that's barely in front of the viewpoint isn't refused" {
  depth = each(1e-3, 1e-15, 1e-200)
  model = Model.of(project(stand_of([(-5.0, 100.0, 0.0), (5.0, depth, 0.0)]), origin, 40, 10))
  expect model.holds(40.0, 10.0, -1e-6) and not model.holds(40.0, 10.0, 1e-6)
}

test "cards that are too small to give the outline an area are refused" {
  diagonal = stand_of([(-1.0, 100.0, -1.0), (1.0, 100.0, 1.0)])
  specks = Stand { ..diagonal, card: Card { width: 1e-30, height: 1e-30, lift: 0.0 } }
  expect project(specks, origin, 1, 1) fails :out_of_scale
}

test "a card that would cover more pixels than a float can count is refused" {
  (width, height) = each((1e300, 1.0), (1.0, 1e300))
  stand = stand_of([(0.0, 100.0, 0.0)], Card { width, height, lift: 0.0 })
  expect project(stand, origin, 100, 100) succeeds
  expect project(stand, origin, 1_000_000_000, 1_000_000_000) fails :out_of_scale
}
