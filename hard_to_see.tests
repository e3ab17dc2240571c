// How a plan serves the seats that are flagged as hard to see.

import random
import ./design { Design, Pixel, Rgb }
import ./mosaic { Plan, Supply, TooFewCards, fill, fill_placed }
import ./placement { Pin, Placement, place }
import ./projection { Card, Point, Seat, Stand }
import ./reference

const white = Rgb { red: 255, green: 255, blue: 255 }
const red = Rgb { red: 200, green: 0, blue: 0 }
const yellow = Rgb { red: 255, green: 215, blue: 0 }
const black = Rgb { red: 0, green: 0, blue: 0 }

// The tests draw colors as these letters, in the order of the stock. A capital is lettering.
const palette = [white, red, yellow, black]
const letters = "wryb"

fn stock_of(w: u32 = 0, r: u32 = 0, y: u32 = 0, b: u32 = 0) -> List<Supply> {
  counts = [w, r, y, b]
  List.filled_by(4, index => Supply { color: palette[index], count: counts[index] })
}

fn design_of(line: Str) -> Design {
  pixels = line.bytes.map(letter => Pixel {
    color: palette[letters.bytes.find(letter.lower_ascii()) else panic("not a color")],
    is_lettering: letter is 'A'..='Z',
  })

  Design { width: line.size, height: 1, pixels, backdrop: black }
}

fn row_of(size: Size, flagged: [Size]) -> Stand {
  seats = List.filled_by(size, index => Seat {
    row: "A",
    position: Point { x: F64(index), y: 100.0, z: 0.0 },
    is_blocked: false,
    is_hard_to_see: flagged.has(index),
  })

  Stand { seats, card: Card { width: 1.0, height: 1.0, lift: 0.0 } }
}

fn opposite(row: Stand) -> Point { Point { x: F64(row.seats.size - 1) / 2.0, y: 0.0, z: 0.0 } }

fn plan_on(row: Stand, line: Str, stock: [Supply]) -> Plan {
  var plan = Plan {}
  fill(edit plan, design_of(line), row, opposite(row), stock)
  plan
}

// Plans a row that has one seat for each pixel.
fn plan_for(line: Str, stock: [Supply], flagged: [Size]) -> Plan {
  plan_on(row_of(line.size, flagged), line, stock)
}

// Draws the cards, with a dash for a seat that has none.
fn drawn(plan: Plan) -> Text {
  plan.cards.map(card => if card is some(color) { letters[color..color + 1] } else { "-" }).join("")
}

test "the clear seats get a short color, and the flagged ones are in the bundle too" {
  plan = plan_for("rrrrrr", stock_of(r: 4, b: 6), [1, 4])
  expect drawn(plan) == "rbrrbr" and plan.bundles["A"] == [0, 4, 0, 2]
  expect drawn(plan_for("rrrrrr", stock_of(r: 4, b: 6), [0, 5])) == "brrrrb"
}

test "the flagged seats share what the clear ones leave" {
  expect drawn(plan_for("rrrrrr", stock_of(r: 6, b: 6), [1, 4])) == "rrrrrr"
  expect drawn(plan_for("rrrrrr", stock_of(r: 5, b: 6), [1, 4])) is "rrrrbr" | "rbrrrr"

  short = drawn(plan_for("rrrrrr", stock_of(r: 3, b: 6), [1, 4]))
  expect short.count("r") == 3 and short.count("b") == 3 and short[1] == 'b' and short[4] == 'b'
}

test "a clear seat comes first even if its replacement would look better" {
  expect drawn(plan_for("wy", stock_of(w: 1, b: 1), [])) == "wb"
  expect drawn(plan_for("wy", stock_of(w: 1, b: 1), [0])) == "bw"
  expect drawn(plan_for("wy", stock_of(w: 1, b: 1), [0, 1])) == "wb"
}

test "a flagged seat needs a card, unless it's blocked" {
  var row = row_of(4, [0, 1])
  row.seats[0].is_blocked = true
  before = plan_on(row, "rrrr", stock_of(r: 2, b: 1))
  expect drawn(before) == "-brr"

  var plan = copy before
  expect fill(edit plan, design_of("rrrr"), row, opposite(row), stock_of(r: 2)) fails TooFewCards {
    needed: 3,
    owned: 2,
  }

  expect plan == before
}

test "a flagged seat can be a ground seat" {
  beside = plan_for("Wrr", stock_of(w: 2, r: 1), [1])
  expect drawn(beside) == "wwr" and beside.unreadable == [0]

  apart = plan_for("Wrr", stock_of(w: 2, r: 1), [2])
  expect drawn(apart) == "wrw" and apart.unreadable == []
}

test "clear backdrop comes before flagged background" {
  expect drawn(plan_on(row_of(4, [1, 2]), "bb", stock_of(r: 2, b: 2))) == "brrb"
}

test "a flag doesn't move the full placement" {
  (row, design) = (row_of(4, [2]), design_of("rr"))
  var plan = Plan {}
  fill_placed(edit plan, design, row, opposite(row), stock_of(r: 3, b: 4), :full)
  expect (plan.zoom - 2.0).abs() < 1e-9 and drawn(plan) == "rrbr"
  expect place(design, row, opposite(row), :full)
    == place(design, row_of(4, []), opposite(row), :full)
}

test "flagged lettering comes after clear lettering, but before clear background" {
  expect drawn(plan_for("WW", stock_of(w: 1, b: 1), [0])) == "bw"
  expect drawn(plan_for("WW", stock_of(w: 1, b: 1), [1])) == "wb"
  expect drawn(plan_for("Ww", stock_of(w: 1, b: 1), [0])) == "wb"
  expect drawn(plan_for("wWwW", stock_of(w: 3, b: 1), [0, 1])) == "bwww"
}

test "flagged lettering is counted, isn't on a gap, and can be unreadable" {
  plan = plan_for("bWWb", stock_of(w: 1, b: 3), [1])
  expect drawn(plan) == "bbwb" and plan.unreadable == [1]
  expect plan.lettering_count == 2 and plan.marked_count == 2 and plan.marked_on_gaps == 0
}

// A wall of seats that's in view from `eye`, listed from the top left.
fn wall(width: Size, height: Size) -> Stand {
  var stand = row_of(width * height, [])
  for index, edit seat in stand.seats {
    seat.position.x = F64(index % width) - F64(width - 1) / 2.0
    seat.position.z = F64(height - 1) / 2.0 - F64(index / width)
  }

  stand
}

const eye = Point { x: 0.0, y: 0.0, z: 0.0 }

type Shadow = back_rows | one_side | every_other_row | every_other_column | checkered

fn Shadow.covers(self, column: Size, row: Size) -> Bool {
  match self {
    :back_rows => row < 16
    :one_side => column < 16
    :every_other_row => row % 2 == 0
    :every_other_column => column % 2 == 0
    :checkered => (row + column) % 2 == 0
  }
}

test "a shortage is spread evenly over the flagged seats, or over the clear ones if it's worse" {
  shadow = each(Shadow.all)
  var stand = wall(32, 32)
  for index, edit seat in stand.seats {
    seat.is_hard_to_see = shadow.covers(index % 32, index / 32)
  }

  // Each half has 512 seats, and a quarter of one half goes short.
  (reds, is_short_half_flagged) = each((896, true), (384, false))
  var plan = Plan {}
  fill(edit plan, design_of(each("r", "R")), stand, eye, stock_of(r: u32(reds), b: 1_000))
  cards = drawn(plan)
  expect cards.count("r") == reds

  for block in 0..25 * 25 {
    seats = List<Size>
      .filled_by(64, at => (block / 25 + at / 8) * 32 + block % 25 + at % 8)
      .filter(seat => stand.seats[seat].is_hard_to_see == is_short_half_flagged)
    replaced = seats.count(seat => cards[seat] == 'b')
    expect (replaced - seats.size / 4).abs() <= 4
  }
}

// A small mosaic with no flags, some blocked seats and a card for each seat.
fn random_mosaic(edit rng: random.Rng) -> (Design, Stand, List<Supply>) {
  (width, height) = (1 + rng.below(6), 1 + rng.below(6))
  pixels = List.filled_by(width * height, _ => {
    Pixel { color: palette[rng.below(4)], is_lettering: rng.below(2) == 0 }
  })

  var stand = wall(4, 3), stock = stock_of()
  for edit seat in stand.seats {
    seat.position.y += 20.0 * rng.float()
    seat.is_blocked = rng.below(6) == 0
    stock[rng.below(4)].count += 1
  }

  (Design { width, height, pixels, backdrop: black }, stand, stock)
}

fn with_flags(stand: Stand, is_flagged: fn(Seat) -> Bool) -> Stand {
  Stand {
    ..stand,
    seats: stand.seats.map(seat => Seat { ..seat, is_hard_to_see: is_flagged(seat) }),
  }
}

// Returns the plan, or the reason that it's refused.
fn outcome(design: Design, stand: Stand, stock: [Supply], placement: Placement) -> (Plan, Text) {
  var plan = Plan {}
  fill_placed(edit plan, design, stand, eye, stock, placement) catch e { return (plan, "{e}") }
  (plan, "")
}

test "by the slow model, a better card is only ever with a seat that comes as early" (seed: Int) {
  var rng = random.new(seed)
  (design, plain, stock) = random_mosaic(edit rng)
  stand = with_flags(plain, _ => rng.below(2) == 0)
  var plan = Plan {}
  fill(edit plan, design, stand, eye, stock)

  patches = place(design, stand, eye, :whole).patches
  order = List.filled_by(patches.size, seat => {
    (not reference.is_in_lettering(design, patches[seat]), stand.seats[seat].is_hard_to_see)
  })

  for seat, patch in patches {
    given = plan.cards[seat] else continue
    scores = palette.map(color => reference.score(design, patch, color, palette))
    for color, score in scores {
      // Rounding moves a score up by half a step at most, or down by one and a half.
      if score > scores[given] - 2.0 { continue }

      expect plan.cards.count(card => card == some(color)) == stock[color].count
      for holder, card in plan.cards {
        if card == some(color) { expect order[holder] <= order[seat] }
      }
    }
  }
}

test "flags change nothing on blocked seats, on every seat, or with plenty of cards" (seed: Int) {
  var rng = random.new(seed)
  (design, stand, stock) = random_mosaic(edit rng)
  plain = outcome(design, stand, stock, :whole)
  expect outcome(design, with_flags(stand, seat => seat.is_blocked), stock, :whole) == plain
  expect outcome(design, with_flags(stand, _ => true), stock, :whole) == plain

  plenty = stock_of(12, 12, 12, 12)
  expect outcome(design, with_flags(stand, _ => rng.below(2) == 0), plenty, :whole)
    == outcome(design, stand, plenty, :whole)
}

test "flags change no refusal, no zoom and no count" (seed: Int) {
  var rng = random.new(seed)
  (design, stand, stock) = random_mosaic(edit rng)
  pin = Pin { seat: u64(rng.below(14)), x: 1.0, y: 1.0, zoom: 0.1 + rng.float() }
  placement: Placement = each(:whole, :full, :pinned(pin))
  owned = stock[each(0, 1)..]

  (plain, refusal) = outcome(design, stand, owned, placement)
  flagged = outcome(design, with_flags(stand, _ => rng.below(2) == 0), owned, placement)
  expect flagged.1 == refusal
  expect Plan {
    ..flagged.0,
    cards: plain.cards,
    bundles: plain.bundles,
    unreadable: plain.unreadable,
  } == plain
}
