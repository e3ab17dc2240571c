import random
import ./design { Pixel, Rgb }
import ./projection { Card, Seat }
import ./reference

const black = Rgb { red: 0, green: 0, blue: 0 }

fn design_with(width: Size, marks: [Bool]) -> Design {
  pixels = marks.map(is_lettering => Pixel { color: black, is_lettering })
  Design { width, height: marks.size / width, pixels, backdrop: black }
}

// A capital is lettering. Colors don't matter here.
fn design_of(rows: [Str]) -> Design {
  design_with(rows[0].size, rows.flat_map(row => row.bytes.map(letter => letter is 'A'..='Z')))
}

// A flat stand at y = 100, listed from the top left. Each row is `lean` to the right of the next.
fn wall(columns: Size, rows: Size, lean: Int = 0) -> Stand {
  seats = List.filled_by(columns * rows, index => {
    z = rows - 1 - index / columns
    position = Point { x: F64(index % columns + lean * z), y: 100.0, z: F64(z) }
    Seat { row: "{z}", position, is_blocked: false }
  })

  Stand { seats, card: Card { width: 1.0, height: 1.0, lift: 0.0 } }
}

const usual = design_of(["rrrr", "rWwr", "wrWr", "rrrr"])
const unmarked = design_of(["rrrr", "rwwr", "wrwr", "rrrr"])
const eye = Point { x: 5.5, y: 0.0, z: 1.5 }

fn on_the_wall(design: Design, placement: Placement) -> Placed {
  place(design, wall(12, 4), eye, placement)
}

fn on_the_leaning_stand(rows: [Str], placement: Placement) -> Placed {
  place(design_of(rows), wall(5, 4, lean: 1), Point { ..eye, x: 3.5 }, placement)
}

fn is_near(a: F64, b: F64) -> Bool { (a - b).abs() <= 1e-9 * max(1.0, b.abs()) }

fn is_at(patch: Patch, left: F64, top: F64, right: F64, bottom: F64) -> Bool {
  is_near(patch.left, left)
    and is_near(patch.top, top)
    and is_near(patch.right, right)
    and is_near(patch.bottom, bottom)
}

test "whole has the patches of `project`, and a zoom of 1" {
  expect on_the_wall(usual, :whole)
    == Placed { patches: projection.project(wall(12, 4), eye, 4, 4), zoom: 1.0 }
}

test "full stops where the lettering touches the outline" {
  placed = on_the_wall(usual, :full)
  expect is_near(placed.zoom, 2.0) and is_at(placed.patches[0], -1.0, 1.0, -0.5, 1.5)
}

test "with no lettering, full stops as soon as every card is inside the picture" {
  expect is_near(on_the_wall(unmarked, :full).zoom, 3.0)
}

test "full is exactly whole if the lettering touches the outline already" {
  design = design_of(["Rrrr", "rWwr", "wrWr", "rrrr"])
  viewpoint = Point { ..eye, x: each(5.5, -30.0) }
  expect place(design, wall(12, 4), eye, :full) == place(design, wall(12, 4), eye, :whole)

  all = design_of(["WWWW", "WWWW", "WWWW"])
  expect place(all, wall(12, 4), viewpoint, :full) == place(all, wall(12, 4), viewpoint, :whole)
}

test "on a leaning stand, full stops at the slanted edges" {
  expect is_near(on_the_leaning_stand(["rWrr", "rrWr"], :full).zoom, 1.5)
  expect is_near(on_the_leaning_stand(["rrWr", "rWrr"], :full).zoom, 2.0)
}

test "with no seats, whole and full have no patches and a zoom of 1" {
  expect place(usual, wall(0, 0), eye, each(:whole, :full)) == Placed { patches: [], zoom: 1.0 }
}

test "full copes with a stand that's too many pixels wide to square" {
  stand = Stand { ..wall(12, 1), card: Card { width: 1e-200, height: 1e-200, lift: 0.0 } }
  level = Point { ..eye, z: 0.0 }
  expect is_near(place(usual, stand, level, :full).zoom, 2.0)
  expect place(unmarked, stand, level, :full) fails :out_of_scale
}

// The cards of a grid touch, so rounding leaves many corners just apart, or just off one line. It
// faces any way, and the viewpoint is the origin.
fn random_stand(edit rng: random.Rng, is_grid: Bool) -> Stand {
  cells = List.filled_by(1 + rng.below(8), _ => (F64(rng.below(4)), F64(rng.below(3))))
  across = cells.sum(cell => cell.0) / F64(cells.size)
  up = cells.sum(cell => cell.1) / F64(cells.size)
  heading = 7.0 * rng.float()
  seats = cells.map(cell => {
    (right, ahead, z) = if is_grid {
      (cell.0 - across, 100.0, cell.1 - up)
    } else {
      (20.0 * rng.float(), 80.0 + 40.0 * rng.float(), 10.0 * rng.float())
    }

    x = ahead * heading.sin() + right * heading.cos()
    y = ahead * heading.cos() - right * heading.sin()
    Seat { row: "A", position: Point { x, y, z }, is_blocked: rng.below(4) == 0 }
  })

  (width, height) = if is_grid { (1.0, 1.0) } else { (0.2 + rng.float(), 0.2 + rng.float()) }
  Stand { seats, card: Card { width, height, lift: 0.0 } }
}

const origin = Point { x: 0.0, y: 0.0, z: 0.0 }

fn random_design(edit rng: random.Rng) -> Design {
  (width, height, share) = (1 + rng.below(9), 1 + rng.below(9), rng.float().powi(3))
  design_with(width, List.filled_by(width * height, _ => rng.float() < share))
}

// Expects the patches of the whole placement, shrunk by the zoom, with `anchor` moved to `point`.
fn expect_moved(placed: Placed, whole: [Patch], anchor: (F64, F64), point: (F64, F64)) {
  expect placed.patches.size == whole.size
  for seat, patch in whole {
    expect is_at(
      placed.patches[seat],
      point.0 + (patch.left - anchor.0) / placed.zoom,
      point.1 + (patch.top - anchor.1) / placed.zoom,
      point.0 + (patch.right - anchor.0) / placed.zoom,
      point.1 + (patch.bottom - anchor.1) / placed.zoom,
    )
  }
}

test "by the slow model, full grows until the cards are covered or the lettering would leave" (
  seed: Int,
) {
  var rng = random.new(seed)
  (stand, design) = (random_stand(edit rng, each(false, true)), random_design(edit rng))
  (width, height) = (F64(design.width), F64(design.height))
  placed = place(design, stand, origin, :full)
  middle = (width / 2.0, height / 2.0)
  expect placed.zoom >= 1.0
  expect_moved(
    placed,
    projection.project(stand, origin, design.width, design.height),
    middle,
    middle,
  )

  // These say how far the furthest card is out of the picture, and the furthest marked pixel is out
  // of the outline. The first isn't under 0, the second isn't over 0, and one of them is 0.
  var card_out = -F64.infinity(), pixel_out = -F64.infinity()
  for patch in placed.patches {
    for out in [-patch.left, -patch.top, patch.right - width, patch.bottom - height] {
      card_out = max(card_out, out)
    }
  }

  for out in reference.marked_distances_out(design, placed.patches) {
    pixel_out = max(pixel_out, out)
  }

  expect card_out > -1e-9 and pixel_out < 1e-9
  expect card_out < 1e-6 or pixel_out > -1e-6
}

test "the lettering's outline is the one around all of its pixels" (seed: Int) {
  var rng = random.new(seed)
  design = random_design(edit rng)
  corners = reference.marked_pixels(design).flat_map(((x, y)) => {
    [vec2(x, y), vec2(x + 1.0, y), vec2(x, y + 1.0), vec2(x + 1.0, y + 1.0)]
  })

  expect outline_of_lettering(design).corners == Outline.around(corners).corners
}
