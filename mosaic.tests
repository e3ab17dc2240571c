import random
import ./design { Pixel }
import ./placement { Pin }
import ./projection { Card, Coordinate }
import ./reference

const black = Rgb { red: 0, green: 0, blue: 0 }
const white = Rgb { red: 255, green: 255, blue: 255 }
const red = Rgb { red: 200, green: 0, blue: 0 }
const orange = Rgb { red: 230, green: 90, blue: 0 }

// The tests draw colors as these letters, in the order of the stock. A capital is lettering.
const palette = [black, white, red, orange]
const letters = "bwro"

const viewpoint = Point { x: 0.0, y: -100.0, z: 0.0 }

fn stock_of(counts: [u32]) -> List<Supply> {
  List.filled_by(counts.size, index => Supply { color: palette[index], count: counts[index] })
}

fn design_of(rows: [Str]) -> Design {
  pixels = rows.flat_map(row => row.bytes.map(letter => Pixel {
    color: palette[letters.bytes.find(letter.lower_ascii()) else panic("not a color")],
    is_lettering: letter is 'A'..='Z',
  }))

  Design { width: rows[0].size, height: rows.size, pixels, backdrop: black }
}

// A wall of seats that faces the viewpoint, listed from the top left. Its rows are "0", "1" and so
// on.
fn wall(width: Size, height: Size) -> Stand {
  seats = List.filled_by(width * height, index => Seat {
    row: "{index / width}",
    position: Point {
      x: F64(index % width) - F64(width - 1) / 2.0,
      y: 0.0,
      z: F64(height - 1) / 2.0 - F64(index / width),
    },
    is_blocked: false,
  })

  Stand { seats, card: Card { width: 1.0, height: 1.0, lift: 0.0 } }
}

fn plan_for(rows: [Str], stand: Stand, counts: [u32]) -> Plan {
  var plan = Plan {}
  fill(edit plan, design_of(rows), stand, viewpoint, stock_of(counts))
  plan
}

// Draws a wall's cards, with a dash for a seat that has none.
fn drawn(plan: Plan, width: Size) -> List<Text> {
  plan.cards.chunks(width).map(row => {
    row.map(card => if card is some(color) { letters[color..color + 1] } else { "-" }).join("")
  })
}

test "with enough of each color, the cards show the design" {
  plan = plan_for(["rwb", "rro"], wall(3, 2), [9, 9, 9, 9])
  expect drawn(plan, 3) == ["rwb", "rro"]
  expect plan.bundles == Map.of_pairs([("0", [1, 1, 1, 0]), ("1", [0, 0, 2, 1])])
}

test "the design's resolution needn't match the seats" {
  expect drawn(plan_for(["rw"], wall(4, 2), [9, 9, 9]), 4) == ["rrww", "rrww"]
  expect drawn(plan_for(["rrww", "rrww"], wall(2, 1), [9, 9, 9]), 2) == ["rw"]
}

test "lettering gets a scarce color, and the background gets the next best" {
  expect drawn(plan_for(["rRrR"], wall(4, 1), [9, 9, 2, 9]), 4) == ["oror"]
}

test "a scarce color goes where the next best would look worst" {
  // Red is closer to orange than to black, so the black seats keep the black cards.
  expect drawn(plan_for(["rrbb"], wall(4, 1), [2, 0, 0, 2]), 4) == ["oobb"]
}

fn gray(level: u8) -> Rgb { Rgb { red: level, green: level, blue: level } }

// Returns the card that each seat gets, in a line of seats that each cover one of `inks`.
fn cards_for(inks: [Rgb], stock: [Supply], is_lettering: Bool) -> List<Rgb> {
  pixels = inks.map(color => Pixel { color, is_lettering })
  design = Design { width: inks.size, height: 1, pixels, backdrop: black }
  var plan = Plan {}
  fill(edit plan, design, wall(inks.size, 1), viewpoint, stock)
  plan.cards.map(card => stock[card else panic("no seat is blocked")].color)
}

test "the only gray card goes to a black seat and not a gray one, if the other gets white" {
  stock = [Supply { color: gray(128), count: 1 }, Supply { color: white, count: 1 }]
  expect cards_for([black, gray(100)], stock, each(false, true)) == [gray(128), white]
}

test "the only blue card goes to a navy seat and not a blue one, if the other gets white" {
  (navy, blue) = (Rgb { red: 0, green: 0, blue: 80 }, Rgb { red: 40, green: 80, blue: 220 })
  stock = [Supply { color: blue, count: 1 }, Supply { color: white, count: 1 }]
  expect cards_for([navy, blue], stock, false) == [blue, white]
}

test "a seat keeps its own color, if giving it up would leave two seats plainly wrong" {
  // Black would look worse for white than for yellow, but only a little.
  yellow = Rgb { red: 255, green: 215, blue: 0 }
  stock = [Supply { color: yellow, count: 1 }, Supply { color: black, count: 1 }]
  expect cards_for([white, yellow], stock, false) == [black, yellow]
}

test "a smooth fade doesn't get stripes when its dark cards run out" {
  stock = [(black, 4), (gray(128), 12), (white, 99)].map(((color, count)) => {
    Supply { color, count: u32(count) }
  })

  fade = List.filled_by(24, step => gray(u8(46 + 3 * step)))
  expect cards_for(fade, stock, false)
    == List.filled(4, black) + List.filled(12, gray(128)) + List.filled(8, white)

  // The first ten tones of this one are blacks, so they share the black cards as one flat color.
  from_black = cards_for(List.filled_by(24, step => gray(u8(5 * step))), stock, false)
  expect from_black[..10].count(card => card == black) == 4
  expect from_black[..10].count(card => card == gray(128)) == 6
  expect from_black[10..] == List.filled(6, gray(128)) + List.filled(8, white)
}

// Says which of red, green and blue are lit. All three make gray.
type Hue = [Bool; 3]

fn tone_of(hue: Hue, level: u8) -> Rgb {
  channels = hue.map(is_lit => if is_lit { level } else { 0 })
  Rgb { red: channels[0], green: channels[1], blue: channels[2] }
}

// The eye can just notice about 0.02.
fn is_plainly_darker(a: Rgb, b: Rgb) -> Bool { reference.oklab(a).0 + 0.03 < reference.oklab(b).0 }

test "in tones of one hue, a plainly darker seat never gets a plainly lighter card" (
  hue: Hue,
  ink_levels: [u8; 12],
  card_levels: [u8; 4],
  cards: [u8; 12],
  is_lettering: Bool,
) {
  var stock = card_levels.map(level => Supply { color: tone_of(hue, level), count: 0 })
  for card in cards { stock[card % 4].count += 1 }
  stock[0].count += each(0, 12)

  inks = ink_levels.map(level => tone_of(hue, level))
  listed = stock.map(supply => supply.color)
  given = cards_for(inks, stock, is_lettering).map(card => reference.counted(card, listed))
  tones = inks.map(ink => reference.counted(ink, listed))
  for seat, ink in tones {
    for other, other_ink in tones {
      if is_plainly_darker(ink, other_ink) {
        expect not is_plainly_darker(given[other], given[seat])
      }
    }
  }
}

test "a darker card of the right hue beats one that's just as light and of the wrong hue" {
  // In Oklab, the first two differ only from red to green, and the last two from blue to yellow.
  rose = Rgb { red: 210, green: 132, blue: 156 }
  teal = Rgb { red: 75, green: 179, blue: 161 }
  violet = Rgb { red: 134, green: 155, blue: 221 }
  ochre = Rgb { red: 183, green: 156, blue: 81 }
  (color, wrong) = each((rose, teal), (teal, rose), (violet, ochre), (ochre, violet))
  darker = Rgb { red: color.red - 25, green: color.green - 25, blue: color.blue - 25 }

  design = Design { ..design_of(["b"]), pixels: [Pixel { color, is_lettering: each(false, true) }] }
  stock = [Supply { color: wrong, count: 1 }, Supply { color: darker, count: 1 }]
  var plan = Plan {}
  fill(edit plan, design, wall(1, 1), viewpoint, stock)
  expect plan.cards == [some(1)]
}

test "a shortage is spread evenly over a flat area" {
  // A quarter of the red is missing, which is 16 cards in each block of 8 by 8.
  rows = drawn(plan_for(["r"], wall(32, 32), [0, 0, 768, 999]), 32)
  for top in 0..32 by 8 {
    for left in 0..32 by 8 {
      expect 12 <= rows[top..top + 8].sum(row => row[left..left + 8].count("o")) <= 20
    }
  }
}

// Many other plans are just as good as this one, but a club may have packed its bundles already.
test "ties are settled as they always were" {
  rows = ["rrrrwwww", "rRRWWOOw", "oRRWWOOb", "oooobbbb"]
  expect drawn(plan_for(rows, wall(16, 8), [44, 23, 13, 48]), 16) == [
    "bbbbbbbboowoowow",
    "bbbbbbbbwowoowoo",
    "bbrrrrwwwwoooooo",
    "bbrrorwwwwoooowo",
    "ooorrrwwwwoooobb",
    "borrrowwwwoooobb",
    "oooboooobbbbbbbb",
    "oboooobobbbbbbbb",
  ]
}

// A stand of 32 by 32 whose seats are `pitch` apart. Each row is `tread` behind the one below, and
// `rise` above it.
fn raked(card: Card, pitch: F64, tread: F64, rise: F64) -> Stand {
  var stand = Stand { ..wall(32, 32), card }
  for edit seat in stand.seats {
    at = seat.position
    seat.position = Point { x: at.x * pitch, y: at.z * tread, z: at.z * rise }
  }

  stand
}

// Draws a red design on a stand of 32 by 32 that's short of a quarter of its red.
fn drawn_with_shortage(stand: Stand, eye: Point, is_lettering: Bool = false) -> List<Text> {
  pixels = List.filled(100 * 100, Pixel { color: red, is_lettering })
  design = Design { width: 100, height: 100, pixels, backdrop: red }
  var plan = Plan {}
  fill(edit plan, design, stand, eye, stock_of([0, 0, 768, 999]))
  drawn(plan, 32)
}

// Counts the replacements in every block of 8 by 8. A block's share is 16.
fn replaced_in_blocks(rows: [Text]) -> List<Int> {
  List.filled_by(25 * 25, block => {
    (top, left) = (block / 25, block % 25)
    rows[top..top + 8].sum(row => row[left..left + 8].count("o"))
  })
}

test "a shortage never shows as a stripe, whatever the shape of the cards" {
  (width, height, is_lettering) =
    each((1.0, 1.0, false), (1.0, 1.0, true), (1.0, 0.3, false), (0.3, 1.0, false))
  stand = raked(Card { width, height, lift: 0.0 }, width, 0.0, height)
  rows = drawn_with_shortage(stand, viewpoint, is_lettering)

  // Each row and each column has its share, which is 8, give or take half.
  for line in 0..32 {
    expect 4 <= rows[line].count("o") <= 12
    expect 4 <= rows.count(row => row[line] == 'o') <= 12
  }

  // No three replacements are in a line, whether across, down or slanting.
  for (across, down) in [(1, 0), (0, 1), (1, 1), (-1, 1)] {
    for y in 0..32 {
      for x in 0..32 {
        expect [0, 1, 2].any(step => rows.get(y + step * down)?.get(x + step * across) != some('o'))
      }
    }
  }
}

test "a shortage is spread over a raked stand that's seen from one side" {
  stand = raked(Card { width: 0.5, height: 0.5, lift: 2.0 }, 0.5, 0.8, 0.5)
  rows = drawn_with_shortage(stand, Point { x: each(-40.0, 40.0), y: -60.0, z: 10.0 })
  for count in replaced_in_blocks(rows) { expect 8 <= count <= 24 }
}

test "a shortage is spread evenly when the cards are smaller than the gaps between seats" {
  // These are sheets of A3 and A5.
  (width, height) = each((0.297, 0.42), (0.148, 0.21))
  stand = raked(Card { width, height, lift: 2.0 }, 0.6, 0.8, 0.35)
  rows = drawn_with_shortage(stand, Point { x: 0.0, y: -110.0, z: 0.0 })
  for count in replaced_in_blocks(rows) { expect 8 <= count <= 24 }
}

test "a shortage is spread evenly when low cards are seen from high up at one side" {
  stand = raked(Card { width: 0.7, height: 0.1, lift: 2.0 }, 0.61, 0.78, 0.47)
  rows = drawn_with_shortage(stand, Point { x: -52.0, y: -100.0, z: 25.125 })
  for count in replaced_in_blocks(rows) { expect 8 <= count <= 24 }
}

// Lengths are in centimeters.
type CardSide = Int where 10 <= it <= 70
type Pitch = Int where 40 <= it <= 80
type Tread = Int where 0 <= it <= 100
type Rise = Int where 25 <= it <= 70

test "on any stand, with any cards, a shortage is spread more evenly than by chance" (
  card_size: (CardSide, CardSide),
  pitch: Pitch,
  tread: Tread,
  rise: Rise,
  eye: (i8, u8),
  seed: Int,
) {
  card = Card { width: F64(card_size.0) / 100.0, height: F64(card_size.1) / 100.0, lift: 2.0 }
  var stand = raked(card, F64(pitch) / 100.0, F64(tread) / 100.0, F64(rise) / 100.0)

  // The rows may be curved, and the seats may be surveyed to the nearest few centimeters.
  var rng = random.new(seed)
  (curve, error) = each((0.0, 0.0), (0.01, 0.03))
  for edit seat in stand.seats {
    at = seat.position
    seat.position.y = at.y - curve * at.x * at.x
    seat.position.z = at.z + error * rng.float()
  }

  at = Point { x: F64(eye.0) / 2.0, y: -100.0, z: F64(eye.1) / 8.0 }
  counts = replaced_in_blocks(drawn_with_shortage(stand, at))
  for count in counts { expect 8 <= count <= 24 }

  // By chance, the variance would be 64 * 1/4 * 3/4.
  expect counts.sum(count => (count - 16) * (count - 16)) < 12 * counts.size
}

test "blocked seats get no cards and need none, and a row of them has an empty bundle" {
  var stand = wall(2, 2)
  for seat in 0..3 { stand.seats[seat].is_blocked = true }
  plan = plan_for(["WW", "Ww"], stand, [0, 1])
  expect drawn(plan, 2) == ["--", "-w"]
  expect plan.bundles == Map.of_pairs([("0", [0, 0]), ("1", [0, 1])])
}

test "a row's seats needn't be listed together" {
  var stand = wall(3, 1)
  stand.seats[1].row = "other"
  expect plan_for(["wbw"], stand, [9, 9]).bundles
    == Map.of_pairs([("0", [0, 2]), ("other", [1, 0])])
}

test "a new plan replaces all of the old one" {
  var plan = plan_for(["w"], wall(3, 3), [0, 9])
  fill(edit plan, design_of(["b"]), wall(1, 1), viewpoint, stock_of([1]))
  expect plan == plan_for(["b"], wall(1, 1), [1])

  fill(edit plan, design_of(["b"]), wall(0, 0), viewpoint, [])
  expect plan == Plan {}
}

test "a refusal leaves the plan untouched" {
  before = plan_for(["wb"], wall(2, 1), [1, 1])
  var plan = copy before
  design = design_of(["r"])
  expect fill(edit plan, design, wall(2, 2), viewpoint, stock_of([1, 0, 2])) fails TooFewCards {
    needed: 4,
    owned: 3,
  }

  expect plan == before

  middle = Point { x: 0.0, y: 0.0, z: 0.0 }
  expect fill(edit plan, design, wall(2, 2), middle, stock_of([4])) fails BadView.no_direction
  expect plan == before
}

test "too few cards are reported before a bad view, and blocked seats aren't counted" {
  var plan = Plan {}, stand = wall(2, 2)
  stand.seats[0].is_blocked = true
  middle = Point { x: 0.0, y: 0.0, z: 0.0 }
  short = TooFewCards { needed: 3, owned: 2 }
  expect fill(edit plan, design_of(["r"]), stand, middle, stock_of([2])) fails TooFewCards(found)
    and found == short
  expect "{short}" == "the stand needs 3 cards, and the club owns 2"
}

test "a new plan doesn't depend on the old one, even where seats tie" (cards: [Bool; 4]) {
  var plan = Plan {
    cards: cards.map(is_white => some(Size(Int(is_white)))),
    bundles: Map.of_pairs([("0", [1, 1]), ("gone", [2])]),
  }

  fill(edit plan, design_of(["w"]), wall(2, 2), viewpoint, stock_of([2, 2]))
  expect plan == plan_for(["w"], wall(2, 2), [2, 2])
}

test "any stand gets a plan or a refusal, and never a panic" (
  stand: Stand,
  eye: Point,
  stock: [Supply],
) {
  var plan = Plan {}
  fill(edit plan, design_of(["rW", "bo"]), stand, eye, stock) catch _ {
    expect plan == Plan {}
    return
  }

  expect plan.cards.size == stand.seats.size
}

test "a stand that's in view gets a plan from exactly enough cards" (
  places: [(i8, i8, i8, Bool)],
  colors: [Rgb; 3],
  shares: [u8; 2],
) {
  seats = places.map(((x, y, z, is_blocked)) => Seat {
    row: "{y}",
    position: Point { x: F64(x) / 4.0, y: F64(y) / 4.0, z: F64(z) / 4.0 },
    is_blocked,
  })

  needed = seats.count(seat => not seat.is_blocked)
  first = shares[0] * needed / 255
  second = shares[1] * (needed - first) / 255
  counts = [first, second, needed - first - second]
  stock = List.filled_by(3, index => Supply { color: colors[index], count: u32(counts[index]) })

  var plan = Plan {}
  fill(edit plan, design_of(["rW", "Bo"]), Stand { ..wall(0, 0), seats }, viewpoint, stock)
  for color, count in counts {
    expect plan.cards.count(card => card == some(color)) == count
  }
}

test "by the slow model, no seat goes without a better card that it had a right to" (
  seed: Int,
  inks: [Rgb; 3],
  colors: [Rgb; 3],
) {
  var rng = random.new(seed)
  (width, height) = (1 + rng.below(12), 1 + rng.below(12))
  pixels = List.filled_by(width * height, _ => {
    Pixel { color: inks[rng.below(3)], is_lettering: rng.below(3) > 0 }
  })

  design = Design { width, height, pixels, backdrop: inks[0] }
  var stand = wall(4, 3), stock = colors.map(color => Supply { color, count: 0 })
  for edit seat in stand.seats {
    seat.position.y = 20.0 * rng.float()
    seat.is_blocked = rng.below(6) == 0
    stock[rng.below(3)].count += 1
  }

  var plan = Plan {}
  fill(edit plan, design, stand, viewpoint, stock)
  patches = projection.project(stand, viewpoint, width, height)
  in_lettering = patches.map(patch => reference.is_in_lettering(design, patch))
  for seat, patch in patches {
    given = plan.cards[seat] else continue
    scores = colors.map(color => reference.score(design, patch, color, colors))
    for color, score in scores {
      // Rounding moves a score up by half a step at most, or down by one and a half.
      if score > scores[given] - 2.0 { continue }

      expect plan.cards.count(card => card == some(color)) == stock[color].count
      for holder, card in plan.cards {
        if in_lettering[seat] and card == some(color) { expect in_lettering[holder] }
      }
    }
  }
}

// A flat stand at y = 100. Its rows are given from the top, each as its seats' x, and the last is
// at z = 0.
fn stand_of(rows: [List<F64>]) -> Stand {
  var seats = List<Seat>()
  for index, row in rows {
    for x in row {
      position = Point { x, y: 100.0, z: F64(rows.size - 1 - index) }
      seats.push(Seat { row: "{index}", position, is_blocked: false })
    }
  }

  Stand { ..wall(0, 0), seats }
}

fn leaning_stand() -> Stand {
  stand_of(List.filled_by(4, row => List.filled_by(5, place => F64(3 - row + place))))
}

// Returns the plan for someone at y = 0, with cards to spare.
fn plan_seen_from(x: F64, z: F64, rows: [Str], stand: Stand) -> Plan {
  var plan = Plan {}
  fill(edit plan, design_of(rows), stand, Point { x, y: 0.0, z }, stock_of([20, 20, 20]))
  plan
}

test "a leaning stand shows the picture's corners" {
  plan = plan_seen_from(3.5, 1.5, ["Wrrr", "rrrW"], leaning_stand())
  expect drawn(plan, 5) == ["bbbbb", "wrrrb", "brrrw", "bbbbb"]
}

test "the picture stays where it is on a leaning stand when seats are blocked" {
  var stand = leaning_stand()
  for seat in 0..6 { stand.seats[seat].is_blocked = true }
  plan = plan_seen_from(3.5, 1.5, ["Wrrr", "rrrW"], stand)
  expect drawn(plan, 5) == ["-----", "-rrrb", "brrrw", "bbbbb"]

  eye = Point { x: 3.5, y: 0.0, z: 1.5 }
  expect projection.project(stand, eye, 4, 2) == projection.project(leaning_stand(), eye, 4, 2)
}

test "a stand that's wider than the picture shows the backdrop on each side" {
  stand = stand_of(List.filled(2, [0.0, 1.0, 2.0, 3.0, 4.0, 5.0]))
  expect drawn(plan_seen_from(2.5, 0.5, ["Wrrr", "rrrW"], stand), 6) == ["bwrrrb", "brrrwb"]
}

test "what falls on a stairway is lost" {
  stand = stand_of(List.filled(2, [0.0, 1.0, 3.0, 4.0]))
  expect drawn(plan_seen_from(2.0, 0.5, ["WrWrr", "rrWrW"], stand), 4) == ["wrrr", "rrrw"]
}

test "a plan counts the marked pixels, and those that fall on a stairway" {
  stand = stand_of([[0.0, 1.0, 2.0, 4.0, 5.0, 6.0]])
  plan = plan_seen_from(3.0, 0.0, ["rWr"], stand)
  expect drawn(plan, 6) == ["bbrrbb"]
  expect plan.lettering_count == 0 and plan.marked_count == 1 and plan.marked_on_gaps == 1

  wider = plan_seen_from(3.0, 0.0, ["WWW"], stand)
  expect wider.marked_count == 3 and wider.marked_on_gaps == 1
}

// The tests of placements share a stand of 4 rows of 12, its viewpoint, a design and a stock.
fn long_stand(blocked: [Size] = []) -> Stand {
  var stand = stand_of(List.filled(4, List.filled_by(12, place => F64(place))))
  for seat in blocked { stand.seats[seat].is_blocked = true }
  stand
}

const opposite = Point { x: 5.5, y: 0.0, z: 1.5 }
const word = design_of(["rrrr", "rWwr", "wrWr", "rrrr"])
const plenty = stock_of([50, 50, 50])

fn pin(x: F64, y: F64, seat: u64, zoom: F64) -> Placement { :pinned(Pin { seat, x, y, zoom }) }

fn placed_plan(
  placement: Placement,
  design: Design = word,
  stock: [Supply] = plenty,
  blocked: [Size] = [],
) -> Plan {
  var plan = Plan {}
  fill_placed(edit plan, design, long_stand(blocked), opposite, stock, placement)
  plan
}

test "before any planning, the zoom is 1 and no pixel is counted" {
  plan = Plan {}
  expect plan.zoom == 1.0 and plan.marked_count == 0 and plan.marked_on_gaps == 0
}

test "whole is what a call that names no placement gives" {
  plan = placed_plan(:whole)
  expect drawn(plan, 12) == ["bbbbrrrrbbbb", "bbbbrwwrbbbb", "bbbbwrwrbbbb", "bbbbrrrrbbbb"]
  expect plan.zoom == 1.0 and plan.marked_count == 2 and plan.marked_on_gaps == 0
  expect plan.lettering_count == 2

  var unnamed = placed_plan(:full, blocked: [4, 5, 16, 17])
  fill(edit unnamed, word, long_stand(), opposite, plenty)
  expect unnamed == plan
}

test "full shows the picture as large as its lettering allows" {
  plan = placed_plan(:full)
  expect drawn(plan, 12) == ["bbrrwwwwrrbb", "bbrrwwwwrrbb", "bbwwrrwwrrbb", "bbwwrrwwrrbb"]
  expect (plan.zoom - 2.0).abs() < 1e-9 and plan.lettering_count == 8

  plain = placed_plan(:full, design_of(["rrrr", "rwwr", "wrwr", "rrrr"]))
  expect drawn(plain, 12) == ["rrrwwwwwwrrr", "rrrwwwwwwrrr", "wwwrrrwwwrrr", "wwwrrrwwwrrr"]
  expect (plain.zoom - 3.0).abs() < 1e-9

  cornered = placed_plan(:full, design_of(["Rrrr", "rWwr", "wrWr", "rrrr"]))
  expect cornered.zoom == 1.0 and cornered.cards == placed_plan(:whole).cards
}

test "a pinned picture's lettering gets a scarce color first" {
  plan = placed_plan(pin(1.25, 1.25, 0, 2.0))
  expect drawn(plan, 12) == ["wwwwrrbbbbbb", "wwwwrrbbbbbb", "rrwwrrbbbbbb", "rrwwrrbbbbbb"]

  short = placed_plan(pin(1.25, 1.25, 0, 2.0), stock: stock_of([50, 8, 50]))
  expect drawn(short, 12) == ["wwrrrrbbbbbb", "wwrrrrbbbbbb", "rrwwrrbbbbbb", "rrwwrrbbbbbb"]
  expect short.unreadable == []
}

test "a refused pin leaves the plan as it was, and too few cards are reported first" {
  before = placed_plan(pin(1.25, 1.25, 0, 2.0))
  var plan = copy before
  (placement, reason) = each(
    (pin(1.26, 1.25, 0, 2.0), BadPin.lettering_off_stand(1)),
    (pin(2.5, 2.5, 0, 2.0), BadPin.lettering_off_stand(2)),
    (pin(1.25, 1.25, 48, 2.0), BadPin.no_such_seat(48)),
  )

  stand = long_stand()
  expect fill_placed(edit plan, word, stand, opposite, plenty, placement) fails BadPin(found)
    and found == reason
  expect plan == before and plan.zoom == 2.0

  few = stock_of([15, 16, 16])
  expect fill_placed(edit plan, word, stand, opposite, few, placement) fails TooFewCards { .. }
  expect plan == before
}

test "blocked seats leave gaps under the lettering, but don't move it" {
  // The first marked pixel's middle is on a corner of seat 17's patch.
  on_gaps = each(0, 1)
  blocked: List<Size> = if on_gaps == 0 { [4, 5, 16] } else { [4, 5, 16, 17] }
  plan = placed_plan(:full, blocked: blocked)
  expect plan.marked_count == 2 and plan.marked_on_gaps == on_gaps
  expect place(word, long_stand(blocked), opposite, :full)
    == place(word, long_stand(), opposite, :full)
}

test "a pin can take the lettering off a stairway" {
  var plan = Plan {}
  stand = stand_of([[0.0, 1.0, 2.0, 4.0, 5.0, 6.0]])
  eye = Point { x: 3.0, y: 0.0, z: 0.0 }
  fill_placed(edit plan, design_of(["rWr"]), stand, eye, plenty, pin(1.5, 0.5, 1, 1.0))
  expect drawn(plan, 6) == ["rwrbbb"]
  expect plan.marked_count == 1 and plan.marked_on_gaps == 0
}

test "with no seats, all of the lettering is on gaps, and there's nothing to pin it to" {
  var plan = placed_plan(:full)
  fill_placed(edit plan, word, wall(0, 0), opposite, plenty, each(:whole, :full))
  expect plan == Plan { zoom: 1.0, marked_count: 2, marked_on_gaps: 2 }
  expect fill_placed(
    edit plan,
    word,
    wall(0, 0),
    opposite,
    plenty,
    pin(1.0, 1.0, 0, 1.0),
  ) fails BadPin.no_such_seat(0)
}

test "any pin gets a plan or a refusal, and never a panic" (
  x: Coordinate,
  y: Coordinate,
  power: i16,
  seat: u8,
) {
  zoom = F64.pow(2.0, F64(power % 1024))
  var plan = Plan {}
  design = each(word, design_of(["rw", "bo"]))
  fill_placed(
    edit plan,
    design,
    long_stand(),
    opposite,
    plenty,
    pin(x, y, seat % 50, zoom),
  ) catch _ {
    expect plan == Plan {}
    return
  }

  expect plan.cards.size == 48 and plan.zoom == zoom
}
