import random
import ./helpers {
  black, blue, colors_in, design_of, drawn_rows, origin, pin, plan_for, plenty, random_design, red,
  stock_of, supplies, unmarked, wall, white,
}
import ./mosaic { Plan, Supply, TooFewCards, fill, fill_placed }
import ./projection { Card, Seat }
import ./reference

// Most of these tests put one of these designs on a wall of 12 by 4.
const word = design_of(["rrrr", "rWwr", "wrWr", "rrrr"])
const unmarked_word = design_of(["rrrr", "rwwr", "wrwr", "rrrr"])

const leaning_stand = wall(5, 4, lean: 1.0)

fn on_the_wall(design: Design, placement: Placement) -> Placed {
  place(design, wall(12, 4), origin, placement)
}

fn on_the_leaning_stand(rows: [Str], placement: Placement) -> Placed {
  place(design_of(rows), leaning_stand, origin, placement)
}

fn is_near(a: F64, b: F64) -> Bool { (a - b).abs() <= 1e-9 * max(1.0, b.abs()) }

fn is_at(patch: Patch, left: F64, top: F64, right: F64, bottom: F64) -> Bool {
  is_near(patch.left, left)
    and is_near(patch.top, top)
    and is_near(patch.right, right)
    and is_near(patch.bottom, bottom)
}

test "whole has the patches of `project`, and a zoom of 1" {
  expect on_the_wall(word, :whole)
    == Placed { patches: projection.project(wall(12, 4), origin, 4, 4), zoom: 1.0 }
}

test "full stops where the lettering touches the outline" {
  placed = on_the_wall(word, :full)
  expect is_near(placed.zoom, 2.0) and is_at(placed.patches[0], -1.0, 1.0, -0.5, 1.5)
}

test "with no lettering, full stops as soon as every card is inside the picture" {
  expect is_near(on_the_wall(unmarked_word, :full).zoom, 3.0)
}

test "full is exactly whole if the lettering touches the outline already" {
  design = design_of(["Rrrr", "rWwr", "wrWr", "rrrr"])
  viewpoint = Point { ..origin, x: each(0.0, -35.5) }
  expect place(design, wall(12, 4), origin, :full) == place(design, wall(12, 4), origin, :whole)

  all = design_of(["WWWW", "WWWW", "WWWW"])
  expect place(all, wall(12, 4), viewpoint, :full) == place(all, wall(12, 4), viewpoint, :whole)
}

test "on a leaning stand, full stops at the slanted edges" {
  expect is_near(on_the_leaning_stand(["rWrr", "rrWr"], :full).zoom, 1.5)
  expect is_near(on_the_leaning_stand(["rrWr", "rWrr"], :full).zoom, 2.0)
}

test "with no seats, whole and full have no patches and a zoom of 1" {
  expect place(word, wall(0, 0), origin, each(:whole, :full)) == Placed { patches: [], zoom: 1.0 }
}

test "full copes with a stand that's too many pixels wide to square" {
  stand = Stand { ..wall(12, 1), card: Card { width: 1e-200, height: 1e-200, lift: 0.0 } }
  expect is_near(place(word, stand, origin, :full).zoom, 2.0)
  expect place(unmarked_word, stand, origin, :full) fails :out_of_scale
}

test "a pinned point falls on the middle of its seat's card" {
  near = on_the_wall(word, pin(1.25, 1.25, 0, 2.0))
  expect near.zoom == 2.0 and is_at(near.patches[0], 1.0, 1.0, 1.5, 1.5)

  small = on_the_wall(word, pin(2.0, 2.0, 13, 0.5))
  expect is_at(small.patches[13], 1.0, 1.0, 3.0, 3.0)
  expect is_at(small.patches[0], -1.0, -1.0, 1.0, 1.0)
}

test "the pinned seat may be blocked" {
  stand = wall(12, 4, blocked: [0])
  placement = pin(1.25, 1.25, 0, 2.0)
  expect place(word, stand, origin, placement) == on_the_wall(word, placement)
}

test "a pin is refused if it would put lettering off the stand" {
  expect on_the_wall(word, pin(1.26, 1.25, 0, 2.0)) fails BadPin.lettering_off_stand(1)
  expect on_the_wall(word, pin(2.5, 2.5, 0, 2.0)) fails BadPin.lettering_off_stand(2)
  expect "{BadPin.lettering_off_stand(2)}" == "2 marked pixels would be off the stand"
}

test "a pin is refused if there's no such seat" {
  seat: u64 = each(48, u64.max_value())
  expect on_the_wall(word, pin(1.25, 1.25, seat, 2.0)) fails BadPin.no_such_seat(index)
    and index == seat
  expect place(word, wall(0, 0), origin, pin(1.25, 1.25, 0, 2.0)) fails BadPin.no_such_seat(0)
  expect "{BadPin.no_such_seat(48)}" == "the stand has no seat at index 48"
}

test "on a leaning stand, it's the slanted edges that decide whether a pin is refused" {
  placement = pin(1.75, 1.25, 12, 2.0)
  expect on_the_leaning_stand(["rWrr", "rrWr"], placement) fails BadPin.lettering_off_stand(2)

  full = on_the_leaning_stand(["rrWr", "rWrr"], :full)
  for seat, patch in on_the_leaning_stand(["rrWr", "rWrr"], placement).patches {
    expect is_at(full.patches[seat], patch.left, patch.top, patch.right, patch.bottom)
  }
}

test "lettering that's out by under a millionth of a placed pixel is inside, on every side" {
  // The one marked pixel is the only card.
  (across, down) = each((1.0, 0.0), (-1.0, 0.0), (0.0, 1.0), (0.0, -1.0))
  design = design_of(["rrr", "rWr", "rrr"])
  for out in [0.99e-6, 1.01e-6] {
    placement = pin(1.5 + out * across, 1.5 + out * down, 0, 3.0)
    if out < 1e-6 {
      expect place(design, wall(1, 1), origin, placement) succeeds
    } else {
      expect place(design, wall(1, 1), origin, placement) fails BadPin.lettering_off_stand(1)
    }
  }
}

test "the millionth is measured straight out from a slanted edge" {
  // This pin puts a corner of each marked pixel on an edge, and the edges are at 45 degrees.
  shift = each(1e-6, -1e-6) * F64.sqrt(2.0)
  rows = ["rWrr", "rrWr"]
  x = 2.0 - 1.0 / 3.0
  inside = pin(x + 0.99 * shift, 4.0 / 3.0, 12, 1.5)
  outside = pin(x + 1.01 * shift, 4.0 / 3.0, 12, 1.5)
  expect on_the_leaning_stand(rows, inside) succeeds
  expect on_the_leaning_stand(rows, outside) fails BadPin.lettering_off_stand(1)
}

test "a bad view or an extreme zoom is reported before a missing seat, or lettering that's off" {
  seat: u64 = each(0, 48)
  expect on_the_wall(
    word,
    pin(9.0, 9.0, seat, each(5e-324, 1e-308, 1e17, F64.max_value())),
  ) fails BadView.out_of_scale
  expect place(
    word,
    wall(12, 4),
    Point { ..origin, y: 100.0 },
    pin(9.0, 9.0, seat, 1.0),
  ) fails BadView.no_direction
}

test "a zoom that can be computed with isn't a bad view, however large or small" {
  expect on_the_wall(word, pin(2.0, 2.0, 13, each(1e-300, 1e-9))) succeeds
  expect on_the_wall(unmarked_word, pin(2.0, 2.0, 13, 1e12)) succeeds
  expect on_the_wall(word, pin(1.5, 1.5, 13, 1e12)) fails BadPin.lettering_off_stand(2)
}

test "a point that's far away takes all of the lettering off the stand" {
  far = each(1e9, -1e300, F64.max_value())
  (x, y) = each((far, 2.0), (2.0, far), (far, far))
  expect on_the_leaning_stand(["rWrr", "rrWr"], pin(x, y, 7, 1.0)) fails BadPin.lettering_off_stand(
    2
  )
  expect on_the_wall(unmarked_word, pin(x, y, 7, 1.0)) succeeds
}

// The cards of a grid touch, so rounding leaves many corners just apart, or just off one line. It
// faces any way, and the viewpoint is the origin.
fn turned_stand(edit rng: random.Rng, is_grid: Bool) -> Stand {
  cells = List.filled_by(1 + rng.below(8), _ => (F64(rng.below(4)), F64(rng.below(3))))
  across = cells.sum(cell => cell.0) / F64(cells.size)
  up = cells.sum(cell => cell.1) / F64(cells.size)
  heading = 7.0 * rng.float()
  seats = cells.map(cell => {
    (right, ahead, z) = if is_grid {
      (cell.0 - across, 100.0, cell.1 - up)
    } else {
      (20.0 * rng.float(), 80.0 + 40.0 * rng.float(), 10.0 * rng.float())
    }

    x = ahead * heading.sin() + right * heading.cos()
    y = ahead * heading.cos() - right * heading.sin()
    Seat { row: "A", position: Point { x, y, z }, is_blocked: rng.below(4) == 0 }
  })

  (width, height) = if is_grid { (1.0, 1.0) } else { (0.2 + rng.float(), 0.2 + rng.float()) }
  Stand { seats, card: Card { width, height, lift: 0.0 } }
}

// Most have little lettering, which leaves the picture room to move.
fn sparse_design(edit rng: random.Rng) -> Design {
  share = rng.float().powi(3)
  random_design(edit rng, 9, [black], share)
}

// Expects the patches of the whole placement, shrunk by the zoom, with `anchor` moved to `point`.
fn expect_moved(placed: Placed, whole: [Patch], anchor: (F64, F64), point: (F64, F64)) {
  expect placed.patches.size == whole.size
  for seat, patch in whole {
    expect is_at(
      placed.patches[seat],
      point.0 + (patch.left - anchor.0) / placed.zoom,
      point.1 + (patch.top - anchor.1) / placed.zoom,
      point.0 + (patch.right - anchor.0) / placed.zoom,
      point.1 + (patch.bottom - anchor.1) / placed.zoom,
    )
  }
}

test "by the slow model, full grows until the cards are covered or the lettering would leave" (
  seed: Int,
) {
  var rng = random.new(seed)
  (stand, design) = (turned_stand(edit rng, each(false, true)), sparse_design(edit rng))
  (width, height) = (F64(design.width), F64(design.height))
  placed = place(design, stand, origin, :full)
  middle = (width / 2.0, height / 2.0)
  expect placed.zoom >= 1.0
  expect_moved(
    placed,
    projection.project(stand, origin, design.width, design.height),
    middle,
    middle,
  )

  // These say how far the furthest card is out of the picture, and the furthest marked pixel is out
  // of the outline. The first isn't under 0, the second isn't over 0, and one of them is 0.
  var card_out = -F64.infinity(), pixel_out = -F64.infinity()
  for patch in placed.patches {
    for out in [-patch.left, -patch.top, patch.right - width, patch.bottom - height] {
      card_out = max(card_out, out)
    }
  }

  for out in reference.marked_distances_out(design, placed.patches) {
    pixel_out = max(pixel_out, out)
  }

  expect card_out > -1e-9 and pixel_out < 1e-9
  expect card_out < 1e-6 or pixel_out > -1e-6
}

test "the lettering's outline is the one around all of its pixels" (seed: Int) {
  var rng = random.new(seed)
  design = sparse_design(edit rng)
  corners = reference.marked_pixels(design).flat_map(((x, y)) => {
    [vec2(x, y), vec2(x + 1.0, y), vec2(x, y + 1.0), vec2(x + 1.0, y + 1.0)]
  })

  expect outline_of_lettering(design).corners == Outline.around(corners).corners
}

test "by the slow model, a pin is refused for just the marked pixels that would be off the stand" (
  seed: Int,
) {
  var rng = random.new(seed)
  is_grid = each(false, true)
  (stand, design) = (turned_stand(edit rng, is_grid), sparse_design(edit rng))
  seat = rng.below(stand.seats.size)

  // On a grid, round numbers put many corners right on the outline.
  (x, y, zoom) = if is_grid {
    (F64(rng.below(20) - 2) / 2.0, F64(rng.below(20) - 2) / 2.0, F64(1 + rng.below(4)) / 2.0)
  } else {
    (11.0 * rng.float() - 1.0, 11.0 * rng.float() - 1.0, 0.02 + 2.0 * rng.float().powi(2))
  }

  // With no lettering there's nothing to refuse, so this shows where the patches would be.
  placement = pin(x, y, u64(seat), zoom)
  blank = Design { ..design, pixels: design.pixels.map(pixel => unmarked(pixel.color)) }
  placed = place(blank, stand, origin, placement)
  whole = projection.project(stand, origin, design.width, design.height)
  card = whole[seat]
  expect placed.zoom == zoom
  expect_moved(
    placed,
    whole,
    ((card.left + card.right) / 2.0, (card.top + card.bottom) / 2.0),
    (x, y),
  )

  off_stand = reference.marked_distances_out(design, placed.patches).count(out => out >= 1e-6)
  if off_stand == 0 {
    expect place(design, stand, origin, placement) == placed
  } else {
    expect place(design, stand, origin, placement) fails BadPin.lettering_off_stand(count)
      and count == off_stand
  }
}

test "any placement on any stand gets finite patches or a refusal" (
  stand: Stand,
  viewpoint: Point,
  placement: Placement,
) {
  placed = place(each(word, unmarked_word), stand, viewpoint, placement) catch _ { return }
  expect placed.zoom.is_finite() and placed.patches.all(patch => patch.is_finite())
}

// The tests above are of previews, and those below are of plans.

fn placed_plan(
  placement: Placement,
  design: Design = word,
  stock: [Supply] = plenty,
  blocked: [Size] = [],
) -> Plan {
  var plan = Plan {}
  fill_placed(edit plan, design, wall(12, 4, blocked), origin, stock, placement)
  plan
}

test "a leaning stand shows the picture's corners" {
  plan = plan_for(design_of(["Wrrr", "rrrW"]), leaning_stand, plenty)
  expect drawn_rows(plan, 5) == ["bbbbb", "wrrrb", "brrrw", "bbbbb"]
}

test "the picture stays where it is on a leaning stand when seats are blocked" {
  stand = wall(5, 4, blocked: [0, 1, 2, 3, 4, 5], lean: 1.0)
  plan = plan_for(design_of(["Wrrr", "rrrW"]), stand, plenty)
  expect drawn_rows(plan, 5) == ["-----", "-rrrb", "brrrw", "bbbbb"]
  expect projection.project(stand, origin, 4, 2) == projection.project(leaning_stand, origin, 4, 2)
}

test "a stand that's wider than the picture shows the backdrop on each side" {
  plan = plan_for(design_of(["Wrrr", "rrrW"]), wall(6, 2), plenty)
  expect drawn_rows(plan, 6) == ["bwrrrb", "brrrwb"]
}

test "whole is what a call that names no placement gives" {
  plan = placed_plan(:whole)
  expect drawn_rows(plan, 12) == ["bbbbrrrrbbbb", "bbbbrwwrbbbb", "bbbbwrwrbbbb", "bbbbrrrrbbbb"]
  expect plan.zoom == 1.0 and plan.marked_count == 2 and plan.marked_on_gaps == 0
  expect plan.lettering_count == 2

  var unnamed = placed_plan(:full, blocked: [4, 5, 16, 17])
  fill(edit unnamed, word, wall(12, 4), origin, plenty)
  expect unnamed == plan
}

test "full shows the picture as large as its lettering allows" {
  plan = placed_plan(:full)
  expect drawn_rows(plan, 12) == ["bbrrwwwwrrbb", "bbrrwwwwrrbb", "bbwwrrwwrrbb", "bbwwrrwwrrbb"]
  expect (plan.zoom - 2.0).abs() < 1e-9 and plan.lettering_count == 8

  plain = placed_plan(:full, unmarked_word)
  expect drawn_rows(plain, 12) == ["rrrwwwwwwrrr", "rrrwwwwwwrrr", "wwwrrrwwwrrr", "wwwrrrwwwrrr"]
  expect (plain.zoom - 3.0).abs() < 1e-9

  cornered = placed_plan(:full, design_of(["Rrrr", "rWwr", "wrWr", "rrrr"]))
  expect cornered.zoom == 1.0 and cornered.cards == placed_plan(:whole).cards
}

test "full enlarges a tall picture until it covers a row, or until its lettering fills the row" {
  stock = supplies([(red, 3), (white, 3), (blue, 3)])
  (middle, zoom, side) = each(("w", 9.0, white), ("W", 3.0, blue))
  var plan = Plan {}
  design = design_of(["r", middle, "r"], backdrop: blue)
  fill_placed(edit plan, design, wall(3, 1), origin, stock, :full)
  expect is_near(plan.zoom, zoom) and colors_in(plan, stock) == [side, white, side]
}

test "a pinned picture's lettering gets a scarce color first" {
  plan = placed_plan(pin(1.25, 1.25, 0, 2.0))
  expect drawn_rows(plan, 12) == ["wwwwrrbbbbbb", "wwwwrrbbbbbb", "rrwwrrbbbbbb", "rrwwrrbbbbbb"]

  short = placed_plan(pin(1.25, 1.25, 0, 2.0), stock: stock_of(b: 50, w: 8, r: 50))
  expect drawn_rows(short, 12) == ["wwrrrrbbbbbb", "wwrrrrbbbbbb", "rrwwrrbbbbbb", "rrwwrrbbbbbb"]
  expect short.unreadable == []
}

test "a refused pin leaves the plan as it was, and too few cards are reported first" {
  before = placed_plan(pin(1.25, 1.25, 0, 2.0))
  var plan = copy before
  (placement, reason) = each(
    (pin(1.26, 1.25, 0, 2.0), BadPin.lettering_off_stand(1)),
    (pin(2.5, 2.5, 0, 2.0), BadPin.lettering_off_stand(2)),
    (pin(1.25, 1.25, 48, 2.0), BadPin.no_such_seat(48)),
  )

  stand = wall(12, 4)
  expect fill_placed(edit plan, word, stand, origin, plenty, placement) fails BadPin(found)
    and found == reason
  expect plan == before and plan.zoom == 2.0

  few = stock_of(b: 15, w: 16, r: 16)
  expect fill_placed(edit plan, word, stand, origin, few, placement) fails TooFewCards { .. }
  expect plan == before
}

test "blocked seats leave gaps under the lettering, but don't move it" {
  // The first marked pixel's middle is on a corner of seat 17's patch.
  on_gaps = each(0, 1)
  blocked: List<Size> = if on_gaps == 0 { [4, 5, 16] } else { [4, 5, 16, 17] }
  plan = placed_plan(:full, blocked: blocked)
  expect plan.marked_count == 2 and plan.marked_on_gaps == on_gaps
  expect place(word, wall(12, 4, blocked), origin, :full) == place(word, wall(12, 4), origin, :full)
}

test "with no seats, all of the lettering is on gaps, and there's nothing to pin it to" {
  var plan = placed_plan(:full)
  (empty, pinned) = (wall(0, 0), pin(1.0, 1.0, 0, 1.0))
  fill_placed(edit plan, word, empty, origin, plenty, each(:whole, :full))
  expect plan == Plan { zoom: 1.0, marked_count: 2, marked_on_gaps: 2 }
  expect fill_placed(edit plan, word, empty, origin, plenty, pinned) fails BadPin.no_such_seat(0)
}

test "any pin gets a plan or a refusal, and never a panic" (
  x: Coordinate,
  y: Coordinate,
  power: i16,
  seat: u8,
) {
  zoom = F64.pow(2.0, F64(power % 1024))
  var plan = Plan {}
  design = each(word, design_of(["rw", "bo"]))
  fill_placed(edit plan, design, wall(12, 4), origin, plenty, pin(x, y, seat % 50, zoom)) catch _ {
    expect plan == Plan {}
    return
  }

  expect plan.cards.size == 48 and plan.zoom == zoom
}
