// The colors, designs, stocks and stands that the tests share.

import random
import ./color { Rgb }
import ./design { Design, Pixel }
import ./mosaic { Plan, Supply, fill }
import ./placement { Pin, Placement, Zoom }
import ./projection { Card, Point, Seat, Stand }

pub fn rgb(r: u8, g: u8, b: u8) -> Rgb { Rgb { red: r, green: g, blue: b } }

pub fn gray(level: u8) -> Rgb { rgb(level, level, level) }

pub const black = rgb(0, 0, 0)
pub const white = rgb(255, 255, 255)
pub const red = rgb(200, 0, 0)
pub const orange = rgb(230, 90, 0)
pub const yellow = rgb(255, 215, 0)
pub const blue = rgb(10, 50, 140)

// A printer's black, as it's commonly saved.
pub const ink = rgb(35, 31, 32)

// Each channel of a black is one of these.
pub type Dark = u8 where it <= 45

// `design_of`, `stock_of` and `drawn` write these colors as their initials. It's also the order of
// the stock, so `some(0)` is a black card and `some(1)` is a white one.
const lettered_colors = [black, white, red, orange, yellow]
const letters = "bwroy"

// Each letter is a pixel, and a capital is lettering.
pub fn design_of(rows: [Str], backdrop: Rgb = black) -> Design {
  pixels = rows.flat_map(row => row.bytes.map(letter => Pixel {
    color: lettered_colors[letters.bytes.find(letter.lower_ascii()) else panic("not a color")],
    is_lettering: letter is 'A'..='Z',
  }))

  Design { width: rows[0].size, height: rows.size, pixels, backdrop }
}

pub fn marked(color: Rgb) -> Pixel { Pixel { color, is_lettering: true } }
pub fn unmarked(color: Rgb) -> Pixel { Pixel { color, is_lettering: false } }

// A design that's one pixel high, in any colors.
pub fn line_of(take pixels: List<Pixel>, backdrop: Rgb = black) -> Design {
  Design { width: pixels.size, height: 1, pixels, backdrop }
}

// About `share` of the pixels are marked. The backdrop is the first of the colors.
pub fn random_design(edit rng: random.Rng, max_side: Size, colors: [Rgb], share: F64) -> Design {
  (width, height) = (1 + rng.below(max_side), 1 + rng.below(max_side))
  pixels = List.filled_by(width * height, _ => {
    Pixel { color: colors[rng.below(colors.size)], is_lettering: rng.float() < share }
  })

  Design { width, height, pixels, backdrop: colors[0] }
}

// Lists the colors up to the last one that's named. One that's skipped has no cards.
pub fn stock_of(
  b: u32? = none,
  w: u32? = none,
  r: u32? = none,
  o: u32? = none,
  y: u32? = none,
) -> List<Supply> {
  counts = [b, w, r, o, y]
  last = counts.find_last_where(count => count is not none) else return []
  List.filled_by(last + 1, index => {
    Supply { color: lettered_colors[index], count: counts[index] else 0 }
  })
}

pub const plenty = stock_of(b: 50, w: 50, r: 50)

// A stock of any colors, in the order that they're given.
pub fn supplies(pairs: [(Rgb, u32)]) -> List<Supply> {
  pairs.map(((color, count)) => Supply { color, count })
}

pub const origin = Point { x: 0.0, y: 0.0, z: 0.0 }
pub const unit_card = Card { width: 1.0, height: 1.0, lift: 0.0 }

// The seats are all in row "A".
pub fn stand_of(positions: [(F64, F64, F64)], card: Card = unit_card) -> Stand {
  seats = positions.map(((x, y, z)) => {
    Seat { row: "A", position: Point { x, y, z }, is_blocked: false }
  })

  Stand { seats, card }
}

// An upright stand of square cards that touch, whose middle is 100 north of the origin. Its seats
// are listed from the top left, and its rows are "0", "1" and so on. Each row is `lean` seats to
// the right of the one below.
pub fn wall(
  columns: Size,
  rows: Size,
  blocked: [Size] = [],
  flagged: [Size] = [],
  lean: F64 = 0.0,
  pitch: F64 = 1.0,
) -> Stand {
  seats = List.filled_by(columns * rows, index => {
    across = F64(index % columns) - F64(columns - 1) / 2.0
    up = F64(rows - 1) / 2.0 - F64(index / columns)
    Seat {
      row: "{index / columns}",
      position: Point { x: pitch * (across + lean * up), y: 100.0, z: pitch * up },
      is_blocked: blocked.has(index),
      is_hard_to_see: flagged.has(index),
    }
  })

  Stand { seats, card: Card { width: pitch, height: pitch, lift: 0.0 } }
}

pub fn with_flags(stand: Stand, is_flagged: fn(Seat) -> Bool) -> Stand {
  Stand {
    ..stand,
    seats: stand.seats.map(seat => Seat { ..seat, is_hard_to_see: is_flagged(seat) }),
  }
}

// A wall of 4 by 3 with some seats blocked and each one set back, and a card for each seat.
pub fn random_wall_and_stock(edit rng: random.Rng, colors: [Rgb]) -> (Stand, List<Supply>) {
  var stand = wall(4, 3), stock = colors.map(color => Supply { color, count: 0 })
  for edit seat in stand.seats {
    seat.position.y += 20.0 * rng.float()
    seat.is_blocked = rng.below(6) == 0
    stock[rng.below(stock.size)].count += 1
  }

  (stand, stock)
}

pub fn pin(x: F64, y: F64, seat: u64, zoom: Zoom) -> Placement { :pinned(Pin { seat, x, y, zoom }) }

pub fn plan_for(design: Design, stand: Stand, stock: [Supply], viewpoint: Point = origin) -> Plan {
  var plan = Plan {}
  fill(edit plan, design, stand, viewpoint, stock)
  plan
}

// Plans one row, which has a seat for each letter.
pub fn plan_for_row(
  line: Str,
  stock: [Supply],
  blocked: [Size] = [],
  flagged: [Size] = [],
) -> Plan {
  plan_for(design_of([line]), wall(line.size, 1, blocked, flagged), stock)
}

// Draws the cards of a plan whose stock is from `stock_of`, with a dash for a seat that has none.
pub fn drawn(plan: Plan) -> Text {
  plan.cards.map(card => if card is some(color) { letters[color..color + 1] } else { "-" }).join("")
}

pub fn drawn_rows(plan: Plan, columns: Size) -> List<Text> {
  cards = drawn(plan)
  List.filled_by(cards.size / columns, row => "{cards[row * columns..(row + 1) * columns]}")
}

// Returns the color of each seat's card, for any stock.
pub fn colors_in(plan: Plan, stock: [Supply]) -> List<Rgb> {
  plan.cards.map(card => stock[card else panic("no seat is blocked")].color)
}
