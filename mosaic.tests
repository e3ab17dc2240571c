import random
import ./design { Pixel }
import ./helpers {
  black, colors_in, design_of, drawn, drawn_rows, gray, line_of, origin, pin, plan_for,
  random_design, random_wall_and_stock, rgb, stock_of, supplies, unit_card, wall, white, yellow,
}
import ./projection { Coordinate }
import ./reference

test "with enough of each color, the cards show the design" {
  plan = plan_for(design_of(["rwb", "rro"]), wall(3, 2), stock_of(b: 9, w: 9, r: 9, o: 9))
  expect drawn_rows(plan, 3) == ["rwb", "rro"]
  expect plan.bundles == Map.of_pairs([("0", [1, 1, 1, 0]), ("1", [0, 0, 2, 1])])
}

test "the design's resolution needn't match the seats" {
  stock = stock_of(b: 9, w: 9, r: 9)
  expect drawn_rows(plan_for(design_of(["rw"]), wall(4, 2), stock), 4) == ["rrww", "rrww"]
  expect drawn(plan_for(design_of(["rrww", "rrww"]), wall(2, 1), stock)) == "rw"
}

test "lettering gets a scarce color, and the background gets the next best" {
  plan = plan_for(design_of(["rRrR"]), wall(4, 1), stock_of(b: 9, w: 9, r: 2, o: 9))
  expect drawn(plan) == "oror"
}

test "a scarce color goes where the next best would look worst" {
  // Red is closer to orange than to black, so the black seats keep the black cards.
  expect drawn(plan_for(design_of(["rrbb"]), wall(4, 1), stock_of(b: 2, o: 2))) == "oobb"
}

// Returns the card that each seat gets, in a line of seats that each cover one of `inks`.
fn cards_for(inks: [Rgb], stock: [Supply], is_lettering: Bool) -> List<Rgb> {
  design = line_of(inks.map(color => Pixel { color, is_lettering }))
  colors_in(plan_for(design, wall(inks.size, 1), stock), stock)
}

test "the only gray card goes to a black seat and not a gray one, if the other gets white" {
  stock = supplies([(gray(128), 1), (white, 1)])
  expect cards_for([black, gray(100)], stock, each(false, true)) == [gray(128), white]
}

test "the only blue card goes to a navy seat and not a blue one, if the other gets white" {
  (navy, blue) = (rgb(0, 0, 80), rgb(40, 80, 220))
  stock = supplies([(blue, 1), (white, 1)])
  expect cards_for([navy, blue], stock, false) == [blue, white]
}

test "a seat keeps its own color, if giving it up would leave two seats plainly wrong" {
  // Black would look worse for white than for yellow, but only a little.
  stock = supplies([(yellow, 1), (black, 1)])
  expect cards_for([white, yellow], stock, false) == [black, yellow]
}

test "a smooth fade doesn't get stripes when its dark cards run out" {
  stock = supplies([(black, 4), (gray(128), 12), (white, 99)])
  fade = List.filled_by(24, step => gray(u8(46 + 3 * step)))
  expect cards_for(fade, stock, false)
    == List.filled(4, black) + List.filled(12, gray(128)) + List.filled(8, white)

  // The first ten tones of this one are blacks, so they share the black cards as one flat color.
  from_black = cards_for(List.filled_by(24, step => gray(u8(5 * step))), stock, false)
  expect from_black[..10].count(card => card == black) == 4
  expect from_black[..10].count(card => card == gray(128)) == 6
  expect from_black[10..] == List.filled(6, gray(128)) + List.filled(8, white)
}

// Says which of red, green and blue are lit. All three make gray.
type Hue = [Bool; 3]

fn tone_of(hue: Hue, level: u8) -> Rgb {
  channels = hue.map(is_lit => if is_lit { level } else { 0 })
  rgb(channels[0], channels[1], channels[2])
}

// The eye can just notice about 0.02.
fn is_plainly_darker(a: Rgb, b: Rgb) -> Bool { reference.oklab(a).0 + 0.03 < reference.oklab(b).0 }

test "in tones of one hue, a plainly darker seat never gets a plainly lighter card" (
  hue: Hue,
  ink_levels: [u8; 12],
  card_levels: [u8; 4],
  cards: [u8; 12],
  is_lettering: Bool,
) {
  var stock = card_levels.map(level => Supply { color: tone_of(hue, level), count: 0 })
  for card in cards { stock[card % 4].count += 1 }
  stock[0].count += each(0, 12)

  inks = ink_levels.map(level => tone_of(hue, level))
  listed = stock.map(supply => supply.color)
  given = cards_for(inks, stock, is_lettering).map(card => reference.counted(card, listed))
  tones = inks.map(ink => reference.counted(ink, listed))
  for seat, ink in tones {
    for other, other_ink in tones {
      if is_plainly_darker(ink, other_ink) {
        expect not is_plainly_darker(given[other], given[seat])
      }
    }
  }
}

test "a darker card of the right hue beats one that's just as light and of the wrong hue" {
  // In Oklab, the first two differ only from red to green, and the last two from blue to yellow.
  rose = rgb(210, 132, 156)
  teal = rgb(75, 179, 161)
  violet = rgb(134, 155, 221)
  ochre = rgb(183, 156, 81)
  (color, wrong) = each((rose, teal), (teal, rose), (violet, ochre), (ochre, violet))
  darker = rgb(color.red - 25, color.green - 25, color.blue - 25)

  expect cards_for([color], supplies([(wrong, 1), (darker, 1)]), each(false, true)) == [darker]
}

test "blocked seats get no cards and need none, and a row of them has an empty bundle" {
  plan = plan_for(design_of(["WW", "Ww"]), wall(2, 2, blocked: [0, 1, 2]), stock_of(w: 1))
  expect drawn_rows(plan, 2) == ["--", "-w"]
  expect plan.bundles == Map.of_pairs([("0", [0, 0]), ("1", [0, 1])])
}

test "a row's seats needn't be listed together" {
  var stand = wall(3, 1)
  stand.seats[1].row = "other"
  expect plan_for(design_of(["wbw"]), stand, stock_of(b: 9, w: 9)).bundles
    == Map.of_pairs([("0", [0, 2]), ("other", [1, 0])])
}

test "a new plan replaces all of the old one" {
  var plan = plan_for(design_of(["w"]), wall(3, 3), stock_of(w: 9))
  fill(edit plan, design_of(["b"]), wall(1, 1), origin, stock_of(b: 1))
  expect plan == plan_for(design_of(["b"]), wall(1, 1), stock_of(b: 1))

  fill(edit plan, design_of(["b"]), wall(0, 0), origin, [])
  expect plan == Plan {}
}

test "a refusal leaves the plan untouched" {
  before = plan_for(design_of(["wb"]), wall(2, 1), stock_of(b: 1, w: 1))
  var plan = copy before
  design = design_of(["r"])
  expect fill(edit plan, design, wall(2, 2), origin, stock_of(b: 1, r: 2)) fails TooFewCards {
    needed: 4,
    owned: 3,
  }

  expect plan == before

  middle = Point { ..origin, y: 100.0 }
  expect fill(edit plan, design, wall(2, 2), middle, stock_of(b: 4)) fails BadView.no_direction
  expect plan == before
}

test "too few cards are reported before a bad view, and blocked seats aren't counted" {
  var plan = Plan {}
  stand = wall(2, 2, blocked: [0])
  middle = Point { ..origin, y: 100.0 }
  short = TooFewCards { needed: 3, owned: 2 }
  expect fill(edit plan, design_of(["r"]), stand, middle, stock_of(b: 2)) fails TooFewCards(found)
    and found == short
  expect "{short}" == "the stand needs 3 cards, and the club owns 2"
}

test "a new plan doesn't depend on the old one, even where seats tie" (cards: [Bool; 4]) {
  var plan = Plan {
    cards: cards.map(is_white => some(Size(Int(is_white)))),
    bundles: Map.of_pairs([("0", [1, 1]), ("gone", [2])]),
  }

  fill(edit plan, design_of(["w"]), wall(2, 2), origin, stock_of(b: 2, w: 2))
  expect plan == plan_for(design_of(["w"]), wall(2, 2), stock_of(b: 2, w: 2))
}

// Many other plans are just as good as this one, but a club may have packed its bundles already.
test "ties are settled as they always were" {
  rows = ["rrrrwwww", "rRRWWOOw", "oRRWWOOb", "oooobbbb"]
  plan = plan_for(design_of(rows), wall(16, 8), stock_of(b: 44, w: 23, r: 13, o: 48))
  expect drawn_rows(plan, 16) == [
    "bbbbbbbboowoowow",
    "bbbbbbbbwowoowoo",
    "bbrrrrwwwwoooooo",
    "bbrrorwwwwoooowo",
    "ooorrrwwwwoooobb",
    "borrrowwwwoooobb",
    "oooboooobbbbbbbb",
    "oboooobobbbbbbbb",
  ]
}

test "any stand gets a plan or a refusal, and never a panic" (
  stand: Stand,
  eye: Point,
  stock: [Supply],
) {
  var plan = Plan {}
  fill(edit plan, design_of(["rW", "bo"]), stand, eye, stock) catch _ {
    expect plan == Plan {}
    return
  }

  expect plan.cards.size == stand.seats.size
}

test "a stand that's in view gets a plan from exactly enough cards" (
  places: [(i8, i8, i8, Bool)],
  colors: [Rgb; 3],
  shares: [u8; 2],
) {
  seats = places.map(((x, y, z, is_blocked)) => Seat {
    row: "{y}",
    position: Point { x: F64(x) / 4.0, y: F64(y) / 4.0, z: F64(z) / 4.0 },
    is_blocked,
  })

  needed = seats.count(seat => not seat.is_blocked)
  first = shares[0] * needed / 255
  second = shares[1] * (needed - first) / 255
  counts = [first, second, needed - first - second]
  stock = List.filled_by(3, index => Supply { color: colors[index], count: u32(counts[index]) })

  stand = Stand { seats, card: unit_card }
  plan = plan_for(design_of(["rW", "Bo"]), stand, stock, Point { ..origin, y: -100.0 })
  for color, count in counts {
    expect plan.cards.count(card => card == some(color)) == count
  }
}

test "by the slow model, no seat goes without a better card that it had a right to" (
  seed: Int,
  inks: [Rgb; 3],
  colors: [Rgb; 3],
) {
  var rng = random.new(seed)
  design = random_design(edit rng, 12, inks, 2.0 / 3.0)
  (stand, stock) = random_wall_and_stock(edit rng, colors)
  plan = plan_for(design, stand, stock)
  patches = projection.project(stand, origin, design.width, design.height)
  in_lettering = patches.map(patch => reference.is_in_lettering(design, patch))
  for seat, patch in patches {
    given = plan.cards[seat] else continue
    scores = colors.map(color => reference.score(design, patch, color, colors))
    for color, score in scores {
      // Rounding moves a score up by half a step at most, or down by one and a half.
      if score > scores[given] - 2.0 { continue }

      expect plan.cards.count(card => card == some(color)) == stock[color].count
      for holder, card in plan.cards {
        if in_lettering[seat] and card == some(color) { expect in_lettering[holder] }
      }
    }
  }
}

const plenty = stock_of(b: 50, w: 50, r: 50)

test "a leaning stand shows the picture's corners" {
  plan = plan_for(design_of(["Wrrr", "rrrW"]), wall(5, 4, lean: 1.0), plenty)
  expect drawn_rows(plan, 5) == ["bbbbb", "wrrrb", "brrrw", "bbbbb"]
}

test "the picture stays where it is on a leaning stand when seats are blocked" {
  stand = wall(5, 4, blocked: [0, 1, 2, 3, 4, 5], lean: 1.0)
  plan = plan_for(design_of(["Wrrr", "rrrW"]), stand, plenty)
  expect drawn_rows(plan, 5) == ["-----", "-rrrb", "brrrw", "bbbbb"]
  expect projection.project(stand, origin, 4, 2)
    == projection.project(wall(5, 4, lean: 1.0), origin, 4, 2)
}

test "a stand that's wider than the picture shows the backdrop on each side" {
  plan = plan_for(design_of(["Wrrr", "rrrW"]), wall(6, 2), plenty)
  expect drawn_rows(plan, 6) == ["bwrrrb", "brrrwb"]
}

// A wall with a stairway in place of its middle column.
fn split_wall(columns: Size, rows: Size) -> Stand {
  var stand = wall(columns, rows)
  stand.seats.retain(seat => seat.position.x != 0.0)
  stand
}

test "what falls on a stairway is lost" {
  plan = plan_for(design_of(["WrWrr", "rrWrW"]), split_wall(5, 2), plenty)
  expect drawn_rows(plan, 4) == ["wrrr", "rrrw"]
}

test "a plan counts the marked pixels, and those that fall on a stairway" {
  plan = plan_for(design_of(["rWr"]), split_wall(7, 1), plenty)
  expect drawn(plan) == "bbrrbb"
  expect plan.lettering_count == 0 and plan.marked_count == 1 and plan.marked_on_gaps == 1

  wider = plan_for(design_of(["WWW"]), split_wall(7, 1), plenty)
  expect wider.marked_count == 3 and wider.marked_on_gaps == 1
}

// The tests of placements share a design and a wall of 12 by 4.
const word = design_of(["rrrr", "rWwr", "wrWr", "rrrr"])

fn placed_plan(
  placement: Placement,
  design: Design = word,
  stock: [Supply] = plenty,
  blocked: [Size] = [],
) -> Plan {
  var plan = Plan {}
  fill_placed(edit plan, design, wall(12, 4, blocked), origin, stock, placement)
  plan
}

test "before any planning, the zoom is 1 and no pixel is counted" {
  plan = Plan {}
  expect plan.zoom == 1.0 and plan.marked_count == 0 and plan.marked_on_gaps == 0
}

test "whole is what a call that names no placement gives" {
  plan = placed_plan(:whole)
  expect drawn_rows(plan, 12) == ["bbbbrrrrbbbb", "bbbbrwwrbbbb", "bbbbwrwrbbbb", "bbbbrrrrbbbb"]
  expect plan.zoom == 1.0 and plan.marked_count == 2 and plan.marked_on_gaps == 0
  expect plan.lettering_count == 2

  var unnamed = placed_plan(:full, blocked: [4, 5, 16, 17])
  fill(edit unnamed, word, wall(12, 4), origin, plenty)
  expect unnamed == plan
}

test "full shows the picture as large as its lettering allows" {
  plan = placed_plan(:full)
  expect drawn_rows(plan, 12) == ["bbrrwwwwrrbb", "bbrrwwwwrrbb", "bbwwrrwwrrbb", "bbwwrrwwrrbb"]
  expect (plan.zoom - 2.0).abs() < 1e-9 and plan.lettering_count == 8

  plain = placed_plan(:full, design_of(["rrrr", "rwwr", "wrwr", "rrrr"]))
  expect drawn_rows(plain, 12) == ["rrrwwwwwwrrr", "rrrwwwwwwrrr", "wwwrrrwwwrrr", "wwwrrrwwwrrr"]
  expect (plain.zoom - 3.0).abs() < 1e-9

  cornered = placed_plan(:full, design_of(["Rrrr", "rWwr", "wrWr", "rrrr"]))
  expect cornered.zoom == 1.0 and cornered.cards == placed_plan(:whole).cards
}

test "a pinned picture's lettering gets a scarce color first" {
  plan = placed_plan(pin(1.25, 1.25, 0, 2.0))
  expect drawn_rows(plan, 12) == ["wwwwrrbbbbbb", "wwwwrrbbbbbb", "rrwwrrbbbbbb", "rrwwrrbbbbbb"]

  short = placed_plan(pin(1.25, 1.25, 0, 2.0), stock: stock_of(b: 50, w: 8, r: 50))
  expect drawn_rows(short, 12) == ["wwrrrrbbbbbb", "wwrrrrbbbbbb", "rrwwrrbbbbbb", "rrwwrrbbbbbb"]
  expect short.unreadable == []
}

test "a refused pin leaves the plan as it was, and too few cards are reported first" {
  before = placed_plan(pin(1.25, 1.25, 0, 2.0))
  var plan = copy before
  (placement, reason) = each(
    (pin(1.26, 1.25, 0, 2.0), BadPin.lettering_off_stand(1)),
    (pin(2.5, 2.5, 0, 2.0), BadPin.lettering_off_stand(2)),
    (pin(1.25, 1.25, 48, 2.0), BadPin.no_such_seat(48)),
  )

  stand = wall(12, 4)
  expect fill_placed(edit plan, word, stand, origin, plenty, placement) fails BadPin(found)
    and found == reason
  expect plan == before and plan.zoom == 2.0

  few = stock_of(b: 15, w: 16, r: 16)
  expect fill_placed(edit plan, word, stand, origin, few, placement) fails TooFewCards { .. }
  expect plan == before
}

test "blocked seats leave gaps under the lettering, but don't move it" {
  // The first marked pixel's middle is on a corner of seat 17's patch.
  on_gaps = each(0, 1)
  blocked: List<Size> = if on_gaps == 0 { [4, 5, 16] } else { [4, 5, 16, 17] }
  plan = placed_plan(:full, blocked: blocked)
  expect plan.marked_count == 2 and plan.marked_on_gaps == on_gaps
  expect place(word, wall(12, 4, blocked), origin, :full) == place(word, wall(12, 4), origin, :full)
}

test "a pin can take the lettering off a stairway" {
  var plan = Plan {}
  pinned = pin(1.5, 0.5, 1, 1.0)
  fill_placed(edit plan, design_of(["rWr"]), split_wall(7, 1), origin, plenty, pinned)
  expect drawn(plan) == "rwrbbb"
  expect plan.marked_count == 1 and plan.marked_on_gaps == 0
}

test "with no seats, all of the lettering is on gaps, and there's nothing to pin it to" {
  var plan = placed_plan(:full)
  (empty, pinned) = (wall(0, 0), pin(1.0, 1.0, 0, 1.0))
  fill_placed(edit plan, word, empty, origin, plenty, each(:whole, :full))
  expect plan == Plan { zoom: 1.0, marked_count: 2, marked_on_gaps: 2 }
  expect fill_placed(edit plan, word, empty, origin, plenty, pinned) fails BadPin.no_such_seat(0)
}

test "any pin gets a plan or a refusal, and never a panic" (
  x: Coordinate,
  y: Coordinate,
  power: i16,
  seat: u8,
) {
  zoom = F64.pow(2.0, F64(power % 1024))
  var plan = Plan {}
  design = each(word, design_of(["rw", "bo"]))
  fill_placed(edit plan, design, wall(12, 4), origin, plenty, pin(x, y, seat % 50, zoom)) catch _ {
    expect plan == Plan {}
    return
  }

  expect plan.cards.size == 48 and plan.zoom == zoom
}
