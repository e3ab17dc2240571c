import vectors { vec2 }

fn outline_of(spots: [(F64, F64)]) -> Outline { Outline.around(spots.map(((x, y)) => vec2(x, y))) }

test "spots that are inside, on an edge or repeated aren't corners" {
  outline = outline_of([(1.0, 1.0), (0.0, 4.0), (2.0, 2.0), (0.0, 0.0), (4.0, 0.0), (0.0, 4.0)])
  expect outline.corners == [vec2(0.0, 0.0), vec2(4.0, 0.0), vec2(0.0, 4.0)]
}

test "the middle is the center of the area, and not of the corners" {
  outline = outline_of([(0.0, 0.0), (18.0, 0.0), (9.0, 9.0), (0.0, 9.0)])
  expect (outline.middle() - vec2(7.0, 4.0)).length() < 1e-12
}

test "the edge that a rectangle would reach first decides the scale" {
  outline = outline_of([(0.0, 0.0), (6.0, 0.0), (0.0, 6.0)])
  expect outline.scale_to_hold(vec2(2.0, 2.0), vec2(6.0, 2.0)) == some(2.0)
  expect outline.scale_to_hold(vec2(1.0, 1.0), vec2(6.0, 2.0)) == some(3.0)
  expect outline.scale_to_hold(vec2(1.0, 1.0), vec2(2.0, 8.0)) == some(4.0)
  expect outline.scale_to_hold(vec2(4.0, 4.0), vec2(1.0, 1.0)) is none
}

test "an outline with no area holds nothing" {
  outline = outline_of([(0.0, 0.0), (1.0, 1.0), (2.0, 2.0)][..each(0..=3)])
  expect outline.scale_to_hold(outline.middle(), vec2(1.0, 1.0)) is none
}

test "spots that are only apart by rounding don't change the scale" (nudges: [(i8, i8); 12]) {
  diamond = [(-1.0, 0.0), (0.0, -1.0), (1.0, 0.0), (0.0, 1.0)]
  outline = outline_of(List.filled_by(12, index => {
    (x, y) = diamond[index % 4]
    (x + F64(nudges[index].0) * 1e-17, y + F64(nudges[index].1) * 1e-17)
  }))

  expect outline.scale_to_hold(outline.middle(), vec2(3.0, 1.0)) is some(scale)
    and (scale - 2.0).abs() < 1e-12
}
