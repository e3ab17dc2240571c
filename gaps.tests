import random
import ./design { Pixel, Rgb }
import ./projection { Point }
import ./reference

const black = Rgb { red: 0, green: 0, blue: 0 }

fn design_of(width: Size, marks: [Bool]) -> Design {
  pixels = marks.map(is_lettering => Pixel { color: black, is_lettering })
  Design { width, height: marks.size / width, pixels, backdrop: black }
}

fn seat(is_blocked: Bool) -> Seat {
  Seat { row: "A", position: Point { x: 0.0, y: 0.0, z: 0.0 }, is_blocked }
}

test "a middle on a patch's edge is inside it, and so is one that's out by under a millionth" {
  (out, on_gaps) = each((0.0, 0), (0.99e-6, 0), (1.01e-6, 1))
  pixel = Patch { left: 0.0, top: 0.0, right: 1.0, bottom: 1.0 }
  patch = each(
    Patch { ..pixel, left: 0.5 + out },
    Patch { ..pixel, top: 0.5 + out },
    Patch { ..pixel, right: 0.5 - out },
    Patch { ..pixel, bottom: 0.5 - out },
  )

  expect marked_on_gaps(design_of(1, [true]), [seat(false)], [patch]) == on_gaps
}

test "a blocked seat is a gap, unless a usable one covers it too" {
  design = design_of(2, [true, true, false, true])
  all = Patch { left: -1e300, top: -1e300, right: 1e300, bottom: 1e300 }
  expect marked_on_gaps(design, [seat(true)], [all]) == 3
  expect marked_on_gaps(design, [seat(true), seat(false)], [all, all]) == 0
}

test "by the slow model, the count is right however the patches lie" (seed: Int) {
  var rng = random.new(seed)
  (width, height) = (1 + rng.below(9), 1 + rng.below(9))
  design = design_of(width, List.filled_by(width * height, _ => rng.below(3) > 0))
  seats = List.filled_by(rng.below(20), _ => seat(rng.below(4) == 0))

  // Quarters of a pixel put many middles on an edge.
  patches = seats.map(_ => {
    (left, top) = (F64(rng.below(52) - 12) / 4.0, F64(rng.below(52) - 12) / 4.0)
    (right, bottom) = (left + F64(rng.below(20)) / 4.0, top + F64(rng.below(20)) / 4.0)
    Patch { left, top, right, bottom }
  })

  expect marked_on_gaps(design, seats, patches) == reference.marked_on_gaps(design, seats, patches)
}
