import ./reference

const black = Rgb { red: 0, green: 0, blue: 0 }
const gray = Rgb { red: 128, green: 128, blue: 128 }
const white = Rgb { red: 255, green: 255, blue: 255 }
const red = Rgb { red: 255, green: 0, blue: 0 }

// A dot is black and a w is white. A W is white lettering. The backdrop is red.
fn design_of(rows: [Str]) -> Design {
  pixels = rows.flat_map(row => row.bytes.map(letter => Pixel {
    color: if letter == '.' { black } else { white },
    is_lettering: letter == 'W',
  }))

  Design { width: rows[0].size, height: rows.size, pixels, backdrop: red }
}

// The mismatches are for black, white, gray and red.
fn wish(design: Design, left: F64, top: F64, right: F64, bottom: F64) -> Wish {
  palette = [black, white, gray, red].map(color => color.shade())
  design.wish_at(Patch { left, top, right, bottom }, palette)
}

test "a seat reads the pixels under its own patch" {
  design = design_of(["..w", "w.."])
  for (x, y) in [(2.0, 0.0), (0.0, 1.0)] {
    expect wish(design, x, y, x + 1.0, y + 1.0).mismatches[..2] == [10_000, 0]
  }

  expect wish(design, 0.0, 0.0, 2.0, 1.0).mismatches[..2] == [0, 10_000]
}

test "a seat on an edge prefers the color of most of it, and not one in between" {
  found = wish(design_of(["www.."]), 0.0, 0.0, 5.0, 1.0)
  expect found.mismatches[..2] == [6_000, 4_000]
  expect found.mismatches[2] > 4_000
}

test "a seat is in the lettering if most of it is, and then wants only the letter's color" {
  inside = wish(design_of(["WWW.."]), 0.0, 0.0, 5.0, 1.0)
  expect inside.is_lettering and inside.mismatches[1] == 0

  outside = wish(design_of(["WW..."]), 0.0, 0.0, 5.0, 1.0)
  expect not outside.is_lettering and outside.mismatches[0] == 0
}

test "a seat outside the picture shows the backdrop" {
  (x, y) = each((-1.0, 0.0), (1.0, 0.0), (0.0, -1.0), (0.0, 1.0), (1e300, -1e300))
  found = wish(design_of(["W"]), x, y, x + 1.0, y + 1.0)
  expect not found.is_lettering and found.mismatches[3] == 0
}

test "no two colors are further apart than black and white" (a: Rgb, b: Rgb) {
  expect 0 <= distance(a.shade(), b.shade()) <= 10_000
}

test "the primary colors have their published shades" {
  (color, published) = each(
    (red, vec3(0.62796, 0.22486, 0.12585)),
    (Rgb { ..black, green: 255 }, vec3(0.86644, -0.23389, 0.17950)),
    (Rgb { ..black, blue: 255 }, vec3(0.45201, -0.03246, -0.31153)),
    (white, vec3(1.0, 0.0, 0.0)),
    (black, vec3(0.0, 0.0, 0.0)),
  )

  expect (color.shade() - published).length() < 1e-5
}

test "the distance between any two colors is Oklab's, to the nearest step" (a: Rgb, b: Rgb) {
  // The published formulas have ten digits, which could tip a half step either way.
  expect (F64(distance(a.shade(), b.shade())) - reference.distance(a, b)).abs() < 0.501
}
