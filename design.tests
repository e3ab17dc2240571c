import random
import ./helpers { black, design_of, gray, random_design, rgb, white }
import ./reference

const pure_red = rgb(255, 0, 0)

// The backdrop is like no pixel, so that a point that's read from it shows.
fn on_red(rows: [Str]) -> Design { design_of(rows, backdrop: pure_red) }

// The mismatches are for black, white, gray and red.
fn wish(design: Design, left: F64, top: F64, right: F64, bottom: F64) -> Wish {
  palette = Palette.of([black, white, gray(128), pure_red])
  design.wish_at(Patch { left, top, right, bottom }, palette)
}

test "a seat reads the pixels under its own patch" {
  design = on_red(["bbw", "wbb"])
  for (x, y) in [(2.0, 0.0), (0.0, 1.0)] {
    expect wish(design, x, y, x + 1.0, y + 1.0).mismatches[..2] == [10_000, 0]
  }

  expect wish(design, 0.0, 0.0, 2.0, 1.0).mismatches[..2] == [0, 10_000]
}

test "a seat on an edge prefers the color of most of it, and not one in between" {
  found = wish(on_red(["wwwbb"]), 0.0, 0.0, 5.0, 1.0)
  expect found.mismatches[..2] == [6_000, 4_000]
  expect found.mismatches[2] > 4_000
}

test "a seat is in the lettering if most of it is, and then wants only the letter's color" {
  inside = wish(on_red(["WWWbb"]), 0.0, 0.0, 5.0, 1.0)
  expect inside.is_lettering and inside.mismatches[1] == 0

  outside = wish(on_red(["WWbbb"]), 0.0, 0.0, 5.0, 1.0)
  expect not outside.is_lettering and outside.mismatches[0] == 0
}

test "13 marked points of the 25 put a seat in the lettering, and 12 don't" (seed: Int) {
  var rng = random.new(seed)
  for marked in 0..=25 {
    var design = on_red(["wwwww"; 5])
    for point in 0..marked { design.pixels[point].is_lettering = true }
    rng.shuffle(edit design.pixels)
    expect wish(design, 0.0, 0.0, 5.0, 5.0).is_lettering == (marked >= 13)
  }
}

test "a patch is read at the middles of 5 by 5 cells, which count the same, and nowhere else" {
  // Each cell is 11 by 11 pixels, and one pixel in the whole patch is white.
  var design = on_red(List.filled(55, "b".repeat(55)).map(row => row[..]))
  for index in 0..design.pixels.size {
    design.pixels[index].color = white
    is_read = index % 55 % 11 == 5 and index / 55 % 11 == 5
    expect wish(design, 0.0, 0.0, 55.0, 55.0).mismatches[0] == if is_read { 400 } else { 0 }
    design.pixels[index].color = black
  }
}

test "a pixel has its top and left edges, and not the other two" {
  // The points are at 0, 1, 2, 3 and 4 each way, so just 2 by 2 of them are in the picture.
  found = wish(design_of(["ww", "ww"], backdrop: black), -0.5, -0.5, 4.5, 4.5)
  expect found.mismatches[0] == 4 * 400
}

test "a seat that's mostly outside the picture isn't in the lettering, and shows the backdrop" {
  found = wish(on_red(["WWWW", "WWWW", "WWWW"]), -1.0, -2.0, 4.0, 3.0)
  expect not found.is_lettering and found.mismatches[3] == 0
}

test "a seat outside the picture shows the backdrop" {
  (x, y) = each((-1.0, 0.0), (1.0, 0.0), (0.0, -1.0), (0.0, 1.0), (1e300, -1e300))
  found = wish(on_red(["W"]), x, y, x + 1.0, y + 1.0)
  expect not found.is_lettering and found.mismatches[3] == 0
}

test "any patch of any design is read as the slow model reads it" (seed: Int, cards: [Rgb; 3]) {
  var rng = random.new(seed)

  // With only three levels, neighbors often share a channel or two.
  levels: [u8; 3] = [0, 110, 255]
  inks = List.filled_by(4, _ => {
    rgb(levels[rng.below(3)], levels[rng.below(3)], levels[rng.below(3)])
  })

  design = random_design(edit rng, 6, inks, 2.0 / 3.0)
  for _ in 0..10 {
    // A patch may hang over any edge of the picture.
    (x, y) = (rng.float() * F64(design.width), rng.float() * F64(design.height))
    (reach_x, reach_y) = (2.0 * rng.float(), 2.0 * rng.float())
    patch = Patch { left: x - reach_x, top: y - reach_y, right: x + reach_x, bottom: y + reach_y }

    found = design.wish_at(patch, Palette.of(cards))
    expect found.is_lettering == reference.is_in_lettering(design, patch)
    for color, card in cards {
      // Each distance is rounded to the nearest step, and then their mean is rounded down.
      expect -1.5
        < F64(found.mismatches[color]) - reference.mismatch(design, patch, card, cards)
        < 0.501
    }
  }
}
