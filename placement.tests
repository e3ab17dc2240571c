import random
import ./design { Pixel, Rgb }
import ./projection { Card, Seat }
import ./reference

const black = Rgb { red: 0, green: 0, blue: 0 }

fn design_with(width: Size, marks: [Bool]) -> Design {
  pixels = marks.map(is_lettering => Pixel { color: black, is_lettering })
  Design { width, height: marks.size / width, pixels, backdrop: black }
}

// A capital is lettering. Colors don't matter here.
fn design_of(rows: [Str]) -> Design {
  design_with(rows[0].size, rows.flat_map(row => row.bytes.map(letter => letter is 'A'..='Z')))
}

// A flat stand at y = 100, listed from the top left. Each row is `lean` to the right of the next.
fn wall(columns: Size, rows: Size, lean: Int = 0) -> Stand {
  seats = List.filled_by(columns * rows, index => {
    z = rows - 1 - index / columns
    position = Point { x: F64(index % columns + lean * z), y: 100.0, z: F64(z) }
    Seat { row: "{z}", position, is_blocked: false }
  })

  Stand { seats, card: Card { width: 1.0, height: 1.0, lift: 0.0 } }
}

const usual = design_of(["rrrr", "rWwr", "wrWr", "rrrr"])
const unmarked = design_of(["rrrr", "rwwr", "wrwr", "rrrr"])
const eye = Point { x: 5.5, y: 0.0, z: 1.5 }

fn on_the_wall(design: Design, placement: Placement) -> Placed {
  place(design, wall(12, 4), eye, placement)
}

fn on_the_leaning_stand(rows: [Str], placement: Placement) -> Placed {
  place(design_of(rows), wall(5, 4, lean: 1), Point { ..eye, x: 3.5 }, placement)
}

fn is_near(a: F64, b: F64) -> Bool { (a - b).abs() <= 1e-9 * max(1.0, b.abs()) }

fn is_at(patch: Patch, left: F64, top: F64, right: F64, bottom: F64) -> Bool {
  is_near(patch.left, left)
    and is_near(patch.top, top)
    and is_near(patch.right, right)
    and is_near(patch.bottom, bottom)
}

test "whole has the patches of `project`, and a zoom of 1" {
  expect on_the_wall(usual, :whole)
    == Placed { patches: projection.project(wall(12, 4), eye, 4, 4), zoom: 1.0 }
}

test "full stops where the lettering touches the outline" {
  placed = on_the_wall(usual, :full)
  expect is_near(placed.zoom, 2.0) and is_at(placed.patches[0], -1.0, 1.0, -0.5, 1.5)
}

test "with no lettering, full stops as soon as every card is inside the picture" {
  expect is_near(on_the_wall(unmarked, :full).zoom, 3.0)
}

test "full is exactly whole if the lettering touches the outline already" {
  design = design_of(["Rrrr", "rWwr", "wrWr", "rrrr"])
  viewpoint = Point { ..eye, x: each(5.5, -30.0) }
  expect place(design, wall(12, 4), eye, :full) == place(design, wall(12, 4), eye, :whole)

  all = design_of(["WWWW", "WWWW", "WWWW"])
  expect place(all, wall(12, 4), viewpoint, :full) == place(all, wall(12, 4), viewpoint, :whole)
}

test "on a leaning stand, full stops at the slanted edges" {
  expect is_near(on_the_leaning_stand(["rWrr", "rrWr"], :full).zoom, 1.5)
  expect is_near(on_the_leaning_stand(["rrWr", "rWrr"], :full).zoom, 2.0)
}

test "with no seats, whole and full have no patches and a zoom of 1" {
  expect place(usual, wall(0, 0), eye, each(:whole, :full)) == Placed { patches: [], zoom: 1.0 }
}

test "full copes with a stand that's too many pixels wide to square" {
  stand = Stand { ..wall(12, 1), card: Card { width: 1e-200, height: 1e-200, lift: 0.0 } }
  level = Point { ..eye, z: 0.0 }
  expect is_near(place(usual, stand, level, :full).zoom, 2.0)
  expect place(unmarked, stand, level, :full) fails :out_of_scale
}

fn pin(x: F64, y: F64, seat: u64, zoom: Zoom) -> Placement { :pinned(Pin { seat, x, y, zoom }) }

test "a pinned point falls on the middle of its seat's card" {
  near = on_the_wall(usual, pin(1.25, 1.25, 0, 2.0))
  expect near.zoom == 2.0 and is_at(near.patches[0], 1.0, 1.0, 1.5, 1.5)

  small = on_the_wall(usual, pin(2.0, 2.0, 13, 0.5))
  expect is_at(small.patches[13], 1.0, 1.0, 3.0, 3.0)
  expect is_at(small.patches[0], -1.0, -1.0, 1.0, 1.0)
}

test "the pinned seat may be blocked" {
  var stand = wall(12, 4)
  stand.seats[0].is_blocked = true
  placement = pin(1.25, 1.25, 0, 2.0)
  expect place(usual, stand, eye, placement) == on_the_wall(usual, placement)
}

test "a pin is refused if it would put lettering off the stand" {
  expect on_the_wall(usual, pin(1.26, 1.25, 0, 2.0)) fails BadPin.lettering_off_stand(1)
  expect on_the_wall(usual, pin(2.5, 2.5, 0, 2.0)) fails BadPin.lettering_off_stand(2)
  expect "{BadPin.lettering_off_stand(2)}" == "2 marked pixels would be off the stand"
}

test "a pin is refused if there's no such seat" {
  seat: u64 = each(48, u64.max_value())
  expect on_the_wall(usual, pin(1.25, 1.25, seat, 2.0)) fails BadPin.no_such_seat(index)
    and index == seat
  expect place(usual, wall(0, 0), eye, pin(1.25, 1.25, 0, 2.0)) fails BadPin.no_such_seat(0)
  expect "{BadPin.no_such_seat(48)}" == "the stand has no seat at index 48"
}

test "on a leaning stand, it's the slanted edges that decide whether a pin is refused" {
  placement = pin(1.75, 1.25, 12, 2.0)
  expect on_the_leaning_stand(["rWrr", "rrWr"], placement) fails BadPin.lettering_off_stand(2)

  full = on_the_leaning_stand(["rrWr", "rWrr"], :full)
  for seat, patch in on_the_leaning_stand(["rrWr", "rWrr"], placement).patches {
    expect is_at(full.patches[seat], patch.left, patch.top, patch.right, patch.bottom)
  }
}

test "lettering that's out by under a millionth of a placed pixel is inside, on every side" {
  // The one marked pixel is the only card.
  (across, down) = each((1.0, 0.0), (-1.0, 0.0), (0.0, 1.0), (0.0, -1.0))
  design = design_of(["rrr", "rWr", "rrr"])
  for out in [0.99e-6, 1.01e-6] {
    placement = pin(1.5 + out * across, 1.5 + out * down, 0, 3.0)
    if out < 1e-6 {
      expect place(design, wall(1, 1), origin, placement) succeeds
    } else {
      expect place(design, wall(1, 1), origin, placement) fails BadPin.lettering_off_stand(1)
    }
  }
}

test "the millionth is measured straight out from a slanted edge" {
  // This pin puts a corner of each marked pixel on an edge, and the edges are at 45 degrees.
  shift = each(1e-6, -1e-6) * F64.sqrt(2.0)
  design = design_of(["rWrr", "rrWr"])
  (stand, viewpoint) = (wall(5, 4, lean: 1), Point { ..eye, x: 3.5 })
  x = 2.0 - 1.0 / 3.0
  expect place(design, stand, viewpoint, pin(x + 0.99 * shift, 4.0 / 3.0, 12, 1.5)) succeeds
  expect place(
    design,
    stand,
    viewpoint,
    pin(x + 1.01 * shift, 4.0 / 3.0, 12, 1.5),
  ) fails BadPin.lettering_off_stand(1)
}

test "a bad view or an extreme zoom is reported before a missing seat, or lettering that's off" {
  seat: u64 = each(0, 48)
  expect on_the_wall(
    usual,
    pin(9.0, 9.0, seat, each(5e-324, 1e-308, 1e17, F64.max_value())),
  ) fails BadView.out_of_scale
  expect place(
    usual,
    wall(12, 4),
    Point { ..eye, y: 100.0 },
    pin(9.0, 9.0, seat, 1.0),
  ) fails BadView.no_direction
}

test "a zoom that can be computed with isn't a bad view, however large or small" {
  expect on_the_wall(usual, pin(2.0, 2.0, 13, each(1e-300, 1e-9))) succeeds
  expect on_the_wall(unmarked, pin(2.0, 2.0, 13, 1e12)) succeeds
  expect on_the_wall(usual, pin(1.5, 1.5, 13, 1e12)) fails BadPin.lettering_off_stand(2)
}

test "a point that's far away takes all of the lettering off the stand" {
  far = each(1e9, -1e300, F64.max_value())
  (x, y) = each((far, 2.0), (2.0, far), (far, far))
  expect on_the_leaning_stand(["rWrr", "rrWr"], pin(x, y, 7, 1.0)) fails BadPin.lettering_off_stand(
    2
  )
  expect on_the_wall(unmarked, pin(x, y, 7, 1.0)) succeeds
}

// The cards of a grid touch, so rounding leaves many corners just apart, or just off one line. It
// faces any way, and the viewpoint is the origin.
fn random_stand(edit rng: random.Rng, is_grid: Bool) -> Stand {
  cells = List.filled_by(1 + rng.below(8), _ => (F64(rng.below(4)), F64(rng.below(3))))
  across = cells.sum(cell => cell.0) / F64(cells.size)
  up = cells.sum(cell => cell.1) / F64(cells.size)
  heading = 7.0 * rng.float()
  seats = cells.map(cell => {
    (right, ahead, z) = if is_grid {
      (cell.0 - across, 100.0, cell.1 - up)
    } else {
      (20.0 * rng.float(), 80.0 + 40.0 * rng.float(), 10.0 * rng.float())
    }

    x = ahead * heading.sin() + right * heading.cos()
    y = ahead * heading.cos() - right * heading.sin()
    Seat { row: "A", position: Point { x, y, z }, is_blocked: rng.below(4) == 0 }
  })

  (width, height) = if is_grid { (1.0, 1.0) } else { (0.2 + rng.float(), 0.2 + rng.float()) }
  Stand { seats, card: Card { width, height, lift: 0.0 } }
}

const origin = Point { x: 0.0, y: 0.0, z: 0.0 }

fn random_design(edit rng: random.Rng) -> Design {
  (width, height, share) = (1 + rng.below(9), 1 + rng.below(9), rng.float().powi(3))
  design_with(width, List.filled_by(width * height, _ => rng.float() < share))
}

// Expects the patches of the whole placement, shrunk by the zoom, with `anchor` moved to `point`.
fn expect_moved(placed: Placed, whole: [Patch], anchor: (F64, F64), point: (F64, F64)) {
  expect placed.patches.size == whole.size
  for seat, patch in whole {
    expect is_at(
      placed.patches[seat],
      point.0 + (patch.left - anchor.0) / placed.zoom,
      point.1 + (patch.top - anchor.1) / placed.zoom,
      point.0 + (patch.right - anchor.0) / placed.zoom,
      point.1 + (patch.bottom - anchor.1) / placed.zoom,
    )
  }
}

test "by the slow model, full grows until the cards are covered or the lettering would leave" (
  seed: Int,
) {
  var rng = random.new(seed)
  (stand, design) = (random_stand(edit rng, each(false, true)), random_design(edit rng))
  (width, height) = (F64(design.width), F64(design.height))
  placed = place(design, stand, origin, :full)
  middle = (width / 2.0, height / 2.0)
  expect placed.zoom >= 1.0
  expect_moved(
    placed,
    projection.project(stand, origin, design.width, design.height),
    middle,
    middle,
  )

  // These say how far the furthest card is out of the picture, and the furthest marked pixel is out
  // of the outline. The first isn't under 0, the second isn't over 0, and one of them is 0.
  var card_out = -F64.infinity(), pixel_out = -F64.infinity()
  for patch in placed.patches {
    for out in [-patch.left, -patch.top, patch.right - width, patch.bottom - height] {
      card_out = max(card_out, out)
    }
  }

  for out in reference.marked_distances_out(design, placed.patches) {
    pixel_out = max(pixel_out, out)
  }

  expect card_out > -1e-9 and pixel_out < 1e-9
  expect card_out < 1e-6 or pixel_out > -1e-6
}

test "the lettering's outline is the one around all of its pixels" (seed: Int) {
  var rng = random.new(seed)
  design = random_design(edit rng)
  corners = reference.marked_pixels(design).flat_map(((x, y)) => {
    [vec2(x, y), vec2(x + 1.0, y), vec2(x, y + 1.0), vec2(x + 1.0, y + 1.0)]
  })

  expect outline_of_lettering(design).corners == Outline.around(corners).corners
}

test "by the slow model, a pin is refused for just the marked pixels that would be off the stand" (
  seed: Int,
) {
  var rng = random.new(seed)
  is_grid = each(false, true)
  (stand, design) = (random_stand(edit rng, is_grid), random_design(edit rng))
  seat = rng.below(stand.seats.size)

  // On a grid, round numbers put many corners right on the outline.
  (x, y, zoom) = if is_grid {
    (F64(rng.below(20) - 2) / 2.0, F64(rng.below(20) - 2) / 2.0, F64(1 + rng.below(4)) / 2.0)
  } else {
    (11.0 * rng.float() - 1.0, 11.0 * rng.float() - 1.0, 0.02 + 2.0 * rng.float().powi(2))
  }

  // With no lettering there's nothing to refuse, so this shows where the patches would be.
  placement = pin(x, y, u64(seat), zoom)
  placed = place(design_with(design.width, design.pixels.map(_ => false)), stand, origin, placement)
  whole = projection.project(stand, origin, design.width, design.height)
  card = whole[seat]
  expect placed.zoom == zoom
  expect_moved(
    placed,
    whole,
    ((card.left + card.right) / 2.0, (card.top + card.bottom) / 2.0),
    (x, y),
  )

  off_stand = reference.marked_distances_out(design, placed.patches).count(out => out >= 1e-6)
  if off_stand == 0 {
    expect place(design, stand, origin, placement) == placed
  } else {
    expect place(design, stand, origin, placement) fails BadPin.lettering_off_stand(count)
      and count == off_stand
  }
}

test "any placement on any stand gets finite patches or a refusal" (
  stand: Stand,
  viewpoint: Point,
  placement: Placement,
) {
  placed = place(each(usual, unmarked), stand, viewpoint, placement) catch _ { return }
  expect placed.zoom.is_finite() and placed.patches.all(patch => patch.is_finite())
}
