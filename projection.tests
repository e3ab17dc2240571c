const card = Card { width: 1.0, height: 1.0, lift: 0.0 }
const origin = Point { x: 0.0, y: 0.0, z: 0.0 }

fn stand_of(places: [(F64, F64, F64)]) -> Stand {
  seats =
    places.map(((x, y, z)) => Seat { row: "A", position: Point { x, y, z }, is_blocked: false })
  Stand { seats, card }
}

fn is_at(patch: Patch, left: F64, top: F64, right: F64, bottom: F64) -> Bool {
  errors = [patch.left - left, patch.top - top, patch.right - right, patch.bottom - bottom]
  errors.all(error => error.abs() < 1e-6)
}

// Four cards that touch, in a wall to the north: top left, top right, bottom left and bottom right.
fn wall() -> Stand {
  stand_of([(-0.5, 100.0, 0.5), (0.5, 100.0, 0.5), (-0.5, 100.0, -0.5), (0.5, 100.0, -0.5)])
}

test "the picture is upright and isn't mirrored" {
  patches = project(wall(), origin, 20, 20)
  expect is_at(patches[0], 0.0, 0.0, 10.0, 10.0)
  expect is_at(patches[1], 10.0, 0.0, 20.0, 10.0)
  expect is_at(patches[2], 0.0, 10.0, 10.0, 20.0)
  expect is_at(patches[3], 10.0, 10.0, 20.0, 20.0)
}

test "from the other side, left and right change places" {
  patches = project(wall(), Point { ..origin, y: 200.0 }, 20, 20)
  expect is_at(patches[0], 10.0, 0.0, 20.0, 10.0)
}

test "a picture of another shape is centered, and isn't cropped or stretched" {
  expect is_at(project(wall(), origin, 20, 10)[0], 0.0, -5.0, 10.0, 5.0)
  expect is_at(project(wall(), origin, 10, 20)[0], -5.0, 0.0, 5.0, 10.0)
}

test "on a wedge, the picture is centered where the outline balances, and reaches its slope" {
  var places = List<(F64, F64, F64)>()
  for z in 0..=3 {
    for x in 0..=3 - z { places.push((F64(x), 100.0, F64(z))) }
  }

  patches = project(stand_of(places), Point { x: 1.0, y: 0.0, z: 1.0 }, 41, 41)
  expect is_at(patches[0], -16.5, 34.5, 6.5, 57.5)
  expect is_at(patches[5], 6.5, 11.5, 29.5, 34.5)
}

test "one card holds the whole picture" {
  stand = Stand { ..stand_of([(0.0, 100.0, 0.0)]), card: Card { ..card, width: 2.0 } }
  expect is_at(project(stand, origin, 10, 10)[0], -5.0, 0.0, 15.0, 10.0)
}

test "a card that's twice as far away covers half as much each way" {
  patches = project(stand_of([(0.0, 50.0, 0.0), (0.0, 100.0, 0.0)]), origin, 20, 20)
  expect is_at(patches[0], 0.0, 0.0, 20.0, 20.0)
  expect is_at(patches[1], 5.0, 5.0, 15.0, 15.0)
}

test "it's the lifted card that's seen, and not the seat" {
  stand = stand_of([(0.0, 50.0, -2.0), (0.0, 100.0, -2.0)])
  patches = project(Stand { ..stand, card: Card { ..card, lift: 2.0 } }, origin, 20, 20)
  expect is_at(patches[1], 5.0, 5.0, 15.0, 15.0)
}

test "seats on one line of sight share a spot, whichever way the stand faces" (
  degrees: u8,
  rise: i8,
) {
  angle = (F64(degrees) * 1.4).to_radians()
  (x, y, z) = (100.0 * angle.cos(), 100.0 * angle.sin(), F64(rise) / 4.0)
  stand = stand_of([(x, y, z), (1.5 * x, 1.5 * y, 1.5 * z), (x + y / 4.0, y - x / 4.0, z)])
  [near, far, to_the_right] = project(stand, origin, 300, 100) else panic("three seats")
  expect (near.left + near.right - far.left - far.right).abs() < 1e-6
  expect (near.top + near.bottom - far.top - far.bottom).abs() < 1e-6
  expect to_the_right.left > near.right
}

test "blocking a seat doesn't move the picture" {
  var stand = wall()
  stand.seats[0].is_blocked = true
  stand.seats[2].is_blocked = true
  expect project(stand, origin, 20, 20) == project(wall(), origin, 20, 20)
}

test "a stand with no seats has no patches" {
  expect project(stand_of([]), origin, 1, 1).is_empty()
}

test "a viewpoint that can't see the picture is refused" {
  expect project(wall(), Point { x: 0.0, y: 100.0, z: each(0.0, 50.0) }, 1, 1) fails :no_direction

  around = stand_of([(0.0, 100.0, 0.0), (5.0, each(0.0, -1.0), 0.0), (-5.0, 100.0, 0.0)])
  expect project(around, origin, 1, 1) fails :seat_out_of_view(1)
}

test "numbers that overflow are refused" {
  expect project(stand_of([(0.0, 1e308, 0.0), (1.0, 1e308, 0.0)]), origin, 1, 1) fails :out_of_scale

  specks = Stand { ..stand_of([(0.0, 100.0, 0.0)]), card: Card { ..card, width: 1e-320 } }
  expect project(specks, origin, 1, 1) fails :out_of_scale
}

test "a square stays square and level, however its seats recede" (
  degrees: u8,
  tilt: i8,
  recess: u8,
) {
  (heading, pitch) = ((F64(degrees) * 1.4).to_radians(), (F64(tilt) / 2.0).to_radians())

  // Opposite corners recede equally, so the middle of the stand stays straight ahead.
  near = 100.0
  far = near + F64(recess)
  corners = [(-0.2, 0.2, near), (0.2, 0.2, far), (-0.2, -0.2, far), (0.2, -0.2, near)]
  stand = stand_of(corners.map(((right, up, depth)) => {
    ahead = pitch.cos() - up * pitch.sin()
    x = ahead * heading.sin() + right * heading.cos()
    y = ahead * heading.cos() - right * heading.sin()
    (depth * x, depth * y, depth * (pitch.sin() + up * pitch.cos()))
  }))

  // The near cards are 41 of their widths apart, from outer edge to outer edge.
  middles = [(0.5, 0.5), (40.5, 0.5), (0.5, 40.5), (40.5, 40.5)]
  for index, patch in project(stand, origin, 41, 41) {
    (x, y) = middles[index]
    half = 0.5 * near / corners[index].2
    expect is_at(patch, x - half, y - half, x + half, y + half)
  }
}
