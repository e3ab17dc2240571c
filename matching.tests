// Which colors count as one, and what that does to a plan.

import ./design { Design, Pixel, Rgb }
import ./mosaic { Plan, Supply, fill }
import ./projection { Card, Point, Seat, Stand }

fn rgb(r: u8, g: u8, b: u8) -> Rgb { Rgb { red: r, green: g, blue: b } }

const black = rgb(0, 0, 0)
const white = rgb(255, 255, 255)
const blue = rgb(10, 50, 140)
const ink = rgb(35, 31, 32)

fn marked(color: Rgb) -> Pixel { Pixel { color, is_lettering: true } }
fn plain(color: Rgb) -> Pixel { Pixel { color, is_lettering: false } }

fn line_of(take pixels: List<Pixel>) -> Design {
  Design { width: pixels.size, height: 1, pixels, backdrop: white }
}

fn stock_of(supplies: [(Rgb, u32)]) -> List<Supply> {
  supplies.map(((color, count)) => Supply { color, count })
}

// Plans a wall of seats that's seen head on, and whose square cards touch. Its one bundle is "A".
fn plan_on_wall(design: Design, stock: [Supply], width: Size, height: Size, pitch: F64) -> Plan {
  seats = List.filled_by(width * height, index => Seat {
    row: "A",
    position: Point { x: pitch * F64(index % width), y: 100.0, z: pitch * F64(index / width) },
    is_blocked: false,
  })

  stand = Stand { seats, card: Card { width: pitch, height: pitch, lift: 0.0 } }
  eye = Point { x: pitch * F64(width - 1) / 2.0, y: 0.0, z: pitch * F64(height - 1) / 2.0 }
  var plan = Plan {}
  fill(edit plan, design, stand, eye, stock)
  plan
}

// Plans a wall that has one seat for each pixel.
fn plan_for(design: Design, stock: [Supply]) -> Plan {
  plan_on_wall(design, stock, design.width, design.height, 1.0)
}

fn colors_in(plan: Plan, stock: [Supply]) -> List<Rgb> {
  plan.cards.map(card => stock[card else panic("no seat is blocked")].color)
}

// Returns the cards for one letter with a seat of ground on each side.
fn cards_for(letter: Rgb, ground: Rgb, stock: [Supply]) -> List<Rgb> {
  colors_in(plan_for(line_of([plain(ground), marked(letter), plain(ground)]), stock), stock)
}

const ten_each = stock_of([(black, 10), (white, 10), (blue, 10)])

test "a word in printer's black gets black cards" {
  expect cards_for(ink, white, ten_each) == [white, black, white]

  on_blue = plan_for(line_of([plain(blue), marked(ink), plain(blue)]), ten_each)
  expect colors_in(on_blue, ten_each) == [blue, black, blue] and on_blue.unreadable == []
}

test "a black has no channel over 45" {
  expect cards_for(rgb(45, 45, 45), white, ten_each) == [white, black, white]
  over = each(rgb(45, 45, 46), rgb(45, 46, 45), rgb(46, 45, 45))
  expect cards_for(over, white, ten_each) == [white, blue, white]
}

test "with no black listed, a black gets the nearest card" {
  expect cards_for(ink, white, ten_each[1..]) == [white, blue, white]
}

test "each batch of black keeps its own count and its own column" {
  stock = stock_of([(ink, 1), (black, 2), (blue, 10)])
  expect plan_for(line_of([marked(ink), marked(ink), marked(ink)]), stock).bundles["A"] == [1, 2, 0]
}
