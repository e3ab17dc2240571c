// How a plan serves the seats that are flagged as hard to see.

import ./design { Design, Pixel, Rgb }
import ./mosaic { Plan, Supply, TooFewCards, fill, fill_placed }
import ./placement { place }
import ./projection { Card, Point, Seat, Stand }

const white = Rgb { red: 255, green: 255, blue: 255 }
const red = Rgb { red: 200, green: 0, blue: 0 }
const yellow = Rgb { red: 255, green: 215, blue: 0 }
const black = Rgb { red: 0, green: 0, blue: 0 }

// The tests draw colors as these letters, in the order of the stock. A capital is lettering.
const palette = [white, red, yellow, black]
const letters = "wryb"

fn stock_of(w: u32 = 0, r: u32 = 0, y: u32 = 0, b: u32 = 0) -> List<Supply> {
  counts = [w, r, y, b]
  List.filled_by(4, index => Supply { color: palette[index], count: counts[index] })
}

fn design_of(line: Str) -> Design {
  pixels = line.bytes.map(letter => Pixel {
    color: palette[letters.bytes.find(letter.lower_ascii()) else panic("not a color")],
    is_lettering: letter is 'A'..='Z',
  })

  Design { width: line.size, height: 1, pixels, backdrop: black }
}

fn row_of(size: Size, flagged: [Size]) -> Stand {
  seats = List.filled_by(size, index => Seat {
    row: "A",
    position: Point { x: F64(index), y: 100.0, z: 0.0 },
    is_blocked: false,
    is_hard_to_see: flagged.has(index),
  })

  Stand { seats, card: Card { width: 1.0, height: 1.0, lift: 0.0 } }
}

fn opposite(row: Stand) -> Point { Point { x: F64(row.seats.size - 1) / 2.0, y: 0.0, z: 0.0 } }

fn plan_on(row: Stand, line: Str, stock: [Supply]) -> Plan {
  var plan = Plan {}
  fill(edit plan, design_of(line), row, opposite(row), stock)
  plan
}

// Plans a row that has one seat for each pixel.
fn plan_for(line: Str, stock: [Supply], flagged: [Size]) -> Plan {
  plan_on(row_of(line.size, flagged), line, stock)
}

// Draws the cards, with a dash for a seat that has none.
fn drawn(plan: Plan) -> Text {
  plan.cards.map(card => if card is some(color) { letters[color..color + 1] } else { "-" }).join("")
}

test "the clear seats get a short color, and the flagged ones are in the bundle too" {
  plan = plan_for("rrrrrr", stock_of(r: 4, b: 6), [1, 4])
  expect drawn(plan) == "rbrrbr" and plan.bundles["A"] == [0, 4, 0, 2]
  expect drawn(plan_for("rrrrrr", stock_of(r: 4, b: 6), [0, 5])) == "brrrrb"
}

test "the flagged seats share what the clear ones leave" {
  expect drawn(plan_for("rrrrrr", stock_of(r: 6, b: 6), [1, 4])) == "rrrrrr"
  expect drawn(plan_for("rrrrrr", stock_of(r: 5, b: 6), [1, 4])) is "rrrrbr" | "rbrrrr"

  short = drawn(plan_for("rrrrrr", stock_of(r: 3, b: 6), [1, 4]))
  expect short.count("r") == 3 and short.count("b") == 3 and short[1] == 'b' and short[4] == 'b'
}

test "a clear seat comes first even if its replacement would look better" {
  expect drawn(plan_for("wy", stock_of(w: 1, b: 1), [])) == "wb"
  expect drawn(plan_for("wy", stock_of(w: 1, b: 1), [0])) == "bw"
  expect drawn(plan_for("wy", stock_of(w: 1, b: 1), [0, 1])) == "wb"
}

test "a flagged seat needs a card, unless it's blocked" {
  var row = row_of(4, [0, 1])
  row.seats[0].is_blocked = true
  before = plan_on(row, "rrrr", stock_of(r: 2, b: 1))
  expect drawn(before) == "-brr"

  var plan = copy before
  expect fill(edit plan, design_of("rrrr"), row, opposite(row), stock_of(r: 2)) fails TooFewCards {
    needed: 3,
    owned: 2,
  }

  expect plan == before
}

test "a flagged seat can be a ground seat" {
  beside = plan_for("Wrr", stock_of(w: 2, r: 1), [1])
  expect drawn(beside) == "wwr" and beside.unreadable == [0]

  apart = plan_for("Wrr", stock_of(w: 2, r: 1), [2])
  expect drawn(apart) == "wrw" and apart.unreadable == []
}

test "clear backdrop comes before flagged background" {
  expect drawn(plan_on(row_of(4, [1, 2]), "bb", stock_of(r: 2, b: 2))) == "brrb"
}

test "a flag doesn't move the full placement" {
  (row, design) = (row_of(4, [2]), design_of("rr"))
  var plan = Plan {}
  fill_placed(edit plan, design, row, opposite(row), stock_of(r: 3, b: 4), :full)
  expect (plan.zoom - 2.0).abs() < 1e-9 and drawn(plan) == "rrbr"
  expect place(design, row, opposite(row), :full)
    == place(design, row_of(4, []), opposite(row), :full)
}

test "flagged lettering comes after clear lettering, but before clear background" {
  expect drawn(plan_for("WW", stock_of(w: 1, b: 1), [0])) == "bw"
  expect drawn(plan_for("WW", stock_of(w: 1, b: 1), [1])) == "wb"
  expect drawn(plan_for("Ww", stock_of(w: 1, b: 1), [0])) == "wb"
  expect drawn(plan_for("wWwW", stock_of(w: 3, b: 1), [0, 1])) == "bwww"
}

test "flagged lettering is counted, isn't on a gap, and can be unreadable" {
  plan = plan_for("bWWb", stock_of(w: 1, b: 3), [1])
  expect drawn(plan) == "bbwb" and plan.unreadable == [1]
  expect plan.lettering_count == 2 and plan.marked_count == 2 and plan.marked_on_gaps == 0
}
