// What a call does as a whole: what it replaces, what it refuses, and how it settles ties.

import ./helpers {
  design_of, drawn, drawn_rows, origin, plan_for, red, stock_of, supplies, unit_card, wall, white,
}

test "with enough of each color, the cards show the design" {
  plan = plan_for(design_of(["rwb", "rro"]), wall(3, 2), stock_of(b: 9, w: 9, r: 9, o: 9))
  expect drawn_rows(plan, 3) == ["rwb", "rro"]
  expect plan.bundles == Map.of_pairs([("0", [1, 1, 1, 0]), ("1", [0, 0, 2, 1])])
}

test "the design's resolution needn't match the seats" {
  stock = stock_of(b: 9, w: 9, r: 9)
  expect drawn_rows(plan_for(design_of(["rw"]), wall(4, 2), stock), 4) == ["rrww", "rrww"]
  expect drawn(plan_for(design_of(["rrww", "rrww"]), wall(2, 1), stock)) == "rw"
}

test "before any planning, the zoom is 1 and no pixel is counted" {
  plan = Plan {}
  expect plan.zoom == 1.0 and plan.marked_count == 0 and plan.marked_on_gaps == 0
}

test "a new plan replaces all of the old one" {
  var plan = plan_for(design_of(["w"]), wall(3, 3), stock_of(w: 9))
  fill(edit plan, design_of(["b"]), wall(1, 1), origin, stock_of(b: 1))
  expect plan == plan_for(design_of(["b"]), wall(1, 1), stock_of(b: 1))

  fill(edit plan, design_of(["b"]), wall(0, 0), origin, [])
  expect plan == Plan {}
}

test "a refusal leaves the plan untouched" {
  before = plan_for(design_of(["wb"]), wall(2, 1), stock_of(b: 1, w: 1))
  var plan = copy before
  design = design_of(["r"])
  expect fill(edit plan, design, wall(2, 2), origin, stock_of(b: 1, r: 2)) fails TooFewCards {
    needed: 4,
    owned: 3,
  }

  expect plan == before

  middle = Point { ..origin, y: 100.0 }
  expect fill(edit plan, design, wall(2, 2), middle, stock_of(b: 4)) fails BadView.no_direction
  expect plan == before
}

test "a blocked seat behind the viewpoint has the view refused, and the plan untouched" {
  (design, stock) = (design_of(["rrr"], backdrop: white), supplies([(red, 3)]))
  var stand = wall(3, 1)
  before = plan_for(design, stand, stock)
  stand.seats.push(Seat { row: "0", position: Point { ..origin, y: -10.0 }, is_blocked: true })

  var plan = copy before
  expect fill(edit plan, design, stand, origin, stock) fails BadView.seat_out_of_view(3)
  expect plan == before
}

test "too few cards are reported before a bad view, and blocked seats aren't counted" {
  var plan = Plan {}
  stand = wall(2, 2, blocked: [0])
  middle = Point { ..origin, y: 100.0 }
  short = TooFewCards { needed: 3, owned: 2 }
  expect fill(edit plan, design_of(["r"]), stand, middle, stock_of(b: 2)) fails TooFewCards(found)
    and found == short
  expect "{short}" == "the stand needs 3 cards, and the club owns 2"
}

test "a new plan doesn't depend on the old one, even where seats tie" (cards: [Bool; 4]) {
  var plan = Plan {
    cards: cards.map(is_white => some(Size(Int(is_white)))),
    bundles: Map.of_pairs([("0", [1, 1]), ("gone", [2])]),
  }

  fill(edit plan, design_of(["w"]), wall(2, 2), origin, stock_of(b: 2, w: 2))
  expect plan == plan_for(design_of(["w"]), wall(2, 2), stock_of(b: 2, w: 2))
}

// Many other plans are just as good as this one, but a club may have packed its bundles already.
test "ties are settled as they always were" {
  rows = ["rrrrwwww", "rRRWWOOw", "oRRWWOOb", "oooobbbb"]
  plan = plan_for(design_of(rows), wall(16, 8), stock_of(b: 44, w: 23, r: 13, o: 48))
  expect drawn_rows(plan, 16) == [
    "bbbbbbbboowoowow",
    "bbbbbbbbwowoowoo",
    "bbrrrrwwwwoooooo",
    "bbrrorwwwwoooowo",
    "ooorrrwwwwoooobb",
    "borrrowwwwoooobb",
    "oooboooobbbbbbbb",
    "oboooobobbbbbbbb",
  ]
}

test "any stand gets a plan or a refusal, and never a panic" (
  stand: Stand,
  eye: Point,
  stock: [Supply],
) {
  var plan = Plan {}
  fill(edit plan, design_of(["rW", "bo"]), stand, eye, stock) catch _ {
    expect plan == Plan {}
    return
  }

  expect plan.cards.size == stand.seats.size
}

test "a stand that's in view gets a plan from exactly enough cards" (
  positions: [(i8, i8, i8, Bool)],
  colors: [Rgb; 3],
  shares: [u8; 2],
) {
  seats = positions.map(((x, y, z, is_blocked)) => Seat {
    row: "{y}",
    position: Point { x: F64(x) / 4.0, y: F64(y) / 4.0, z: F64(z) / 4.0 },
    is_blocked,
  })

  needed = seats.count(seat => not seat.is_blocked)
  first = shares[0] * needed / 255
  second = shares[1] * (needed - first) / 255
  counts = [first, second, needed - first - second]
  stock = List.filled_by(3, index => Supply { color: colors[index], count: u32(counts[index]) })

  stand = Stand { seats, card: unit_card }
  plan = plan_for(design_of(["rW", "Bo"]), stand, stock, Point { ..origin, y: -100.0 })
  for color, count in counts {
    expect plan.cards.count(card => card == some(color)) == count
  }
}
