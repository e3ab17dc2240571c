import ./helpers { design_of, drawn, drawn_rows, origin, pin, plan_for, stock_of, unit_card, wall }
import ./projection { Coordinate }

test "with enough of each color, the cards show the design" {
  plan = plan_for(design_of(["rwb", "rro"]), wall(3, 2), stock_of(b: 9, w: 9, r: 9, o: 9))
  expect drawn_rows(plan, 3) == ["rwb", "rro"]
  expect plan.bundles == Map.of_pairs([("0", [1, 1, 1, 0]), ("1", [0, 0, 2, 1])])
}

test "the design's resolution needn't match the seats" {
  stock = stock_of(b: 9, w: 9, r: 9)
  expect drawn_rows(plan_for(design_of(["rw"]), wall(4, 2), stock), 4) == ["rrww", "rrww"]
  expect drawn(plan_for(design_of(["rrww", "rrww"]), wall(2, 1), stock)) == "rw"
}

test "blocked seats get no cards and need none, and a row of them has an empty bundle" {
  plan = plan_for(design_of(["WW", "Ww"]), wall(2, 2, blocked: [0, 1, 2]), stock_of(w: 1))
  expect drawn_rows(plan, 2) == ["--", "-w"]
  expect plan.bundles == Map.of_pairs([("0", [0, 0]), ("1", [0, 1])])
}

test "a row's seats needn't be listed together" {
  var stand = wall(3, 1)
  stand.seats[1].row = "other"
  expect plan_for(design_of(["wbw"]), stand, stock_of(b: 9, w: 9)).bundles
    == Map.of_pairs([("0", [0, 2]), ("other", [1, 0])])
}

test "a new plan replaces all of the old one" {
  var plan = plan_for(design_of(["w"]), wall(3, 3), stock_of(w: 9))
  fill(edit plan, design_of(["b"]), wall(1, 1), origin, stock_of(b: 1))
  expect plan == plan_for(design_of(["b"]), wall(1, 1), stock_of(b: 1))

  fill(edit plan, design_of(["b"]), wall(0, 0), origin, [])
  expect plan == Plan {}
}

test "a refusal leaves the plan untouched" {
  before = plan_for(design_of(["wb"]), wall(2, 1), stock_of(b: 1, w: 1))
  var plan = copy before
  design = design_of(["r"])
  expect fill(edit plan, design, wall(2, 2), origin, stock_of(b: 1, r: 2)) fails TooFewCards {
    needed: 4,
    owned: 3,
  }

  expect plan == before

  middle = Point { ..origin, y: 100.0 }
  expect fill(edit plan, design, wall(2, 2), middle, stock_of(b: 4)) fails BadView.no_direction
  expect plan == before
}

test "too few cards are reported before a bad view, and blocked seats aren't counted" {
  var plan = Plan {}
  stand = wall(2, 2, blocked: [0])
  middle = Point { ..origin, y: 100.0 }
  short = TooFewCards { needed: 3, owned: 2 }
  expect fill(edit plan, design_of(["r"]), stand, middle, stock_of(b: 2)) fails TooFewCards(found)
    and found == short
  expect "{short}" == "the stand needs 3 cards, and the club owns 2"
}

test "a new plan doesn't depend on the old one, even where seats tie" (cards: [Bool; 4]) {
  var plan = Plan {
    cards: cards.map(is_white => some(Size(Int(is_white)))),
    bundles: Map.of_pairs([("0", [1, 1]), ("gone", [2])]),
  }

  fill(edit plan, design_of(["w"]), wall(2, 2), origin, stock_of(b: 2, w: 2))
  expect plan == plan_for(design_of(["w"]), wall(2, 2), stock_of(b: 2, w: 2))
}

// Many other plans are just as good as this one, but a club may have packed its bundles already.
test "ties are settled as they always were" {
  rows = ["rrrrwwww", "rRRWWOOw", "oRRWWOOb", "oooobbbb"]
  plan = plan_for(design_of(rows), wall(16, 8), stock_of(b: 44, w: 23, r: 13, o: 48))
  expect drawn_rows(plan, 16) == [
    "bbbbbbbboowoowow",
    "bbbbbbbbwowoowoo",
    "bbrrrrwwwwoooooo",
    "bbrrorwwwwoooowo",
    "ooorrrwwwwoooobb",
    "borrrowwwwoooobb",
    "oooboooobbbbbbbb",
    "oboooobobbbbbbbb",
  ]
}

test "any stand gets a plan or a refusal, and never a panic" (
  stand: Stand,
  eye: Point,
  stock: [Supply],
) {
  var plan = Plan {}
  fill(edit plan, design_of(["rW", "bo"]), stand, eye, stock) catch _ {
    expect plan == Plan {}
    return
  }

  expect plan.cards.size == stand.seats.size
}

test "a stand that's in view gets a plan from exactly enough cards" (
  places: [(i8, i8, i8, Bool)],
  colors: [Rgb; 3],
  shares: [u8; 2],
) {
  seats = places.map(((x, y, z, is_blocked)) => Seat {
    row: "{y}",
    position: Point { x: F64(x) / 4.0, y: F64(y) / 4.0, z: F64(z) / 4.0 },
    is_blocked,
  })

  needed = seats.count(seat => not seat.is_blocked)
  first = shares[0] * needed / 255
  second = shares[1] * (needed - first) / 255
  counts = [first, second, needed - first - second]
  stock = List.filled_by(3, index => Supply { color: colors[index], count: u32(counts[index]) })

  stand = Stand { seats, card: unit_card }
  plan = plan_for(design_of(["rW", "Bo"]), stand, stock, Point { ..origin, y: -100.0 })
  for color, count in counts {
    expect plan.cards.count(card => card == some(color)) == count
  }
}

const plenty = stock_of(b: 50, w: 50, r: 50)

test "a leaning stand shows the picture's corners" {
  plan = plan_for(design_of(["Wrrr", "rrrW"]), wall(5, 4, lean: 1.0), plenty)
  expect drawn_rows(plan, 5) == ["bbbbb", "wrrrb", "brrrw", "bbbbb"]
}

test "the picture stays where it is on a leaning stand when seats are blocked" {
  stand = wall(5, 4, blocked: [0, 1, 2, 3, 4, 5], lean: 1.0)
  plan = plan_for(design_of(["Wrrr", "rrrW"]), stand, plenty)
  expect drawn_rows(plan, 5) == ["-----", "-rrrb", "brrrw", "bbbbb"]
  expect projection.project(stand, origin, 4, 2)
    == projection.project(wall(5, 4, lean: 1.0), origin, 4, 2)
}

test "a stand that's wider than the picture shows the backdrop on each side" {
  plan = plan_for(design_of(["Wrrr", "rrrW"]), wall(6, 2), plenty)
  expect drawn_rows(plan, 6) == ["bwrrrb", "brrrwb"]
}

// A wall with a stairway in place of its middle column.
fn split_wall(columns: Size, rows: Size) -> Stand {
  var stand = wall(columns, rows)
  stand.seats.retain(seat => seat.position.x != 0.0)
  stand
}

test "what falls on a stairway is lost" {
  plan = plan_for(design_of(["WrWrr", "rrWrW"]), split_wall(5, 2), plenty)
  expect drawn_rows(plan, 4) == ["wrrr", "rrrw"]
}

test "a plan counts the marked pixels, and those that fall on a stairway" {
  plan = plan_for(design_of(["rWr"]), split_wall(7, 1), plenty)
  expect drawn(plan) == "bbrrbb"
  expect plan.lettering_count == 0 and plan.marked_count == 1 and plan.marked_on_gaps == 1

  wider = plan_for(design_of(["WWW"]), split_wall(7, 1), plenty)
  expect wider.marked_count == 3 and wider.marked_on_gaps == 1
}

// The tests of placements share a design and a wall of 12 by 4.
const word = design_of(["rrrr", "rWwr", "wrWr", "rrrr"])

fn placed_plan(
  placement: Placement,
  design: Design = word,
  stock: [Supply] = plenty,
  blocked: [Size] = [],
) -> Plan {
  var plan = Plan {}
  fill_placed(edit plan, design, wall(12, 4, blocked), origin, stock, placement)
  plan
}

test "before any planning, the zoom is 1 and no pixel is counted" {
  plan = Plan {}
  expect plan.zoom == 1.0 and plan.marked_count == 0 and plan.marked_on_gaps == 0
}

test "whole is what a call that names no placement gives" {
  plan = placed_plan(:whole)
  expect drawn_rows(plan, 12) == ["bbbbrrrrbbbb", "bbbbrwwrbbbb", "bbbbwrwrbbbb", "bbbbrrrrbbbb"]
  expect plan.zoom == 1.0 and plan.marked_count == 2 and plan.marked_on_gaps == 0
  expect plan.lettering_count == 2

  var unnamed = placed_plan(:full, blocked: [4, 5, 16, 17])
  fill(edit unnamed, word, wall(12, 4), origin, plenty)
  expect unnamed == plan
}

test "full shows the picture as large as its lettering allows" {
  plan = placed_plan(:full)
  expect drawn_rows(plan, 12) == ["bbrrwwwwrrbb", "bbrrwwwwrrbb", "bbwwrrwwrrbb", "bbwwrrwwrrbb"]
  expect (plan.zoom - 2.0).abs() < 1e-9 and plan.lettering_count == 8

  plain = placed_plan(:full, design_of(["rrrr", "rwwr", "wrwr", "rrrr"]))
  expect drawn_rows(plain, 12) == ["rrrwwwwwwrrr", "rrrwwwwwwrrr", "wwwrrrwwwrrr", "wwwrrrwwwrrr"]
  expect (plain.zoom - 3.0).abs() < 1e-9

  cornered = placed_plan(:full, design_of(["Rrrr", "rWwr", "wrWr", "rrrr"]))
  expect cornered.zoom == 1.0 and cornered.cards == placed_plan(:whole).cards
}

test "a pinned picture's lettering gets a scarce color first" {
  plan = placed_plan(pin(1.25, 1.25, 0, 2.0))
  expect drawn_rows(plan, 12) == ["wwwwrrbbbbbb", "wwwwrrbbbbbb", "rrwwrrbbbbbb", "rrwwrrbbbbbb"]

  short = placed_plan(pin(1.25, 1.25, 0, 2.0), stock: stock_of(b: 50, w: 8, r: 50))
  expect drawn_rows(short, 12) == ["wwrrrrbbbbbb", "wwrrrrbbbbbb", "rrwwrrbbbbbb", "rrwwrrbbbbbb"]
  expect short.unreadable == []
}

test "a refused pin leaves the plan as it was, and too few cards are reported first" {
  before = placed_plan(pin(1.25, 1.25, 0, 2.0))
  var plan = copy before
  (placement, reason) = each(
    (pin(1.26, 1.25, 0, 2.0), BadPin.lettering_off_stand(1)),
    (pin(2.5, 2.5, 0, 2.0), BadPin.lettering_off_stand(2)),
    (pin(1.25, 1.25, 48, 2.0), BadPin.no_such_seat(48)),
  )

  stand = wall(12, 4)
  expect fill_placed(edit plan, word, stand, origin, plenty, placement) fails BadPin(found)
    and found == reason
  expect plan == before and plan.zoom == 2.0

  few = stock_of(b: 15, w: 16, r: 16)
  expect fill_placed(edit plan, word, stand, origin, few, placement) fails TooFewCards { .. }
  expect plan == before
}

test "blocked seats leave gaps under the lettering, but don't move it" {
  // The first marked pixel's middle is on a corner of seat 17's patch.
  on_gaps = each(0, 1)
  blocked: List<Size> = if on_gaps == 0 { [4, 5, 16] } else { [4, 5, 16, 17] }
  plan = placed_plan(:full, blocked: blocked)
  expect plan.marked_count == 2 and plan.marked_on_gaps == on_gaps
  expect place(word, wall(12, 4, blocked), origin, :full) == place(word, wall(12, 4), origin, :full)
}

test "a pin can take the lettering off a stairway" {
  var plan = Plan {}
  pinned = pin(1.5, 0.5, 1, 1.0)
  fill_placed(edit plan, design_of(["rWr"]), split_wall(7, 1), origin, plenty, pinned)
  expect drawn(plan) == "rwrbbb"
  expect plan.marked_count == 1 and plan.marked_on_gaps == 0
}

test "with no seats, all of the lettering is on gaps, and there's nothing to pin it to" {
  var plan = placed_plan(:full)
  (empty, pinned) = (wall(0, 0), pin(1.0, 1.0, 0, 1.0))
  fill_placed(edit plan, word, empty, origin, plenty, each(:whole, :full))
  expect plan == Plan { zoom: 1.0, marked_count: 2, marked_on_gaps: 2 }
  expect fill_placed(edit plan, word, empty, origin, plenty, pinned) fails BadPin.no_such_seat(0)
}

test "any pin gets a plan or a refusal, and never a panic" (
  x: Coordinate,
  y: Coordinate,
  power: i16,
  seat: u8,
) {
  zoom = F64.pow(2.0, F64(power % 1024))
  var plan = Plan {}
  design = each(word, design_of(["rw", "bo"]))
  fill_placed(edit plan, design, wall(12, 4), origin, plenty, pin(x, y, seat % 50, zoom)) catch _ {
    expect plan == Plan {}
    return
  }

  expect plan.cards.size == 48 and plan.zoom == zoom
}
