import random
import ./reference

fn patch_at(x: F64, y: F64, size: F64) -> Patch {
  Patch { left: x - size, top: y - size, right: x + size, bottom: y + size }
}

test "only the seats that are asked about get an answer, and only if there's a candidate" {
  middles = middles_of([0.0, 1.0, 3.0].map(x => patch_at(x, 0.0, 0.5)))
  expect nearest_to_each(middles, [0], [2]) == [some(2), none, none]
  expect nearest_to_each(middles, [0, 1], []) == [none, none, none]
}

test "a seat that's nearer by a hair is chosen" {
  spots = [(4000.0, 0.0), (4001.0, 0.0), (4000.0, 1.0 - 1e-11)]
  middles = middles_of(spots.map(((x, y)) => patch_at(x, y, 1.0)))
  expect nearest_to_each(middles, [0], [1, 2])[0] == some(2)
}

test "by the slow model, each seat gets a nearest candidate, at any scale" (seed: Int) {
  var rng = random.new(seed)

  // With few steps, many seats tie or are at the same point.
  (steps, scale) = (each(2, 12, 100_000), each(1.0, 1e300))
  patches = List.filled_by(2 + rng.below(120), _ => {
    (x, y) = (F64(rng.below(steps) - steps / 2), F64(rng.below(steps)) / 3.0)
    patch_at(scale * x, scale * y, scale * rng.float() * F64(steps))
  })

  seats = List<Size>.filled_by(patches.size, seat => seat)
  candidates = seats[..1 + rng.below(seats.size)]
  for seat, nearest in nearest_to_each(middles_of(patches), seats, candidates) {
    expect nearest is some(found) and reference.nearest_seats(patches, seat, candidates).has(found)
  }
}
