// How a shortage is spread over a flat area.

import random
import ./design { Design, Pixel }
import ./helpers { design_of, drawn, drawn_rows, origin, plan_for, red, stock_of, wall }
import ./projection { Card, Point, Stand }

test "a shortage is spread evenly over a flat area" {
  // A quarter of the red is missing, which is 16 cards in each block of 8 by 8.
  rows = drawn_rows(plan_for(design_of(["r"]), wall(32, 32), stock_of(r: 768, o: 999)), 32)
  for top in 0..32 by 8 {
    for left in 0..32 by 8 {
      expect 12 <= rows[top..top + 8].sum(row => row[left..left + 8].count("o")) <= 20
    }
  }
}

// A stand of 32 by 32 whose seats are `pitch` apart. Each row is `tread` behind the one below, and
// `rise` above it. Its middle is at the origin.
fn raked(card: Card, pitch: F64, tread: F64, rise: F64) -> Stand {
  var stand = Stand { ..wall(32, 32), card }
  for edit seat in stand.seats {
    at = seat.position
    seat.position = Point { x: at.x * pitch, y: at.z * tread, z: at.z * rise }
  }

  stand
}

// Draws a red design on a stand of 32 by 32 that's short of a quarter of its red.
fn drawn_with_shortage(stand: Stand, eye: Point, is_lettering: Bool = false) -> List<Text> {
  pixels = List.filled(100 * 100, Pixel { color: red, is_lettering })
  design = Design { width: 100, height: 100, pixels, backdrop: red }
  drawn_rows(plan_for(design, stand, stock_of(r: 768, o: 999), eye), 32)
}

// Returns the seats in each block of 8 by 8 on a stand of 32 by 32. The blocks overlap.
fn seats_in_blocks() -> List<List<Size>> {
  List.filled_by(25 * 25, block => {
    (top, left) = (block / 25, block % 25)
    List<Size>.filled_by(64, at => (top + at / 8) * 32 + left + at % 8)
  })
}

// Counts the replacements in every block. A block's share is 16.
fn replaced_in_blocks(rows: [Text]) -> List<Int> {
  cards = rows.join("")
  seats_in_blocks().map(block => block.count(seat => cards[seat] == 'o'))
}

test "a shortage never shows as a stripe, whatever the shape of the cards" {
  (width, height, is_lettering) =
    each((1.0, 1.0, false), (1.0, 1.0, true), (1.0, 0.3, false), (0.3, 1.0, false))
  stand = raked(Card { width, height, lift: 0.0 }, width, 0.0, height)
  rows = drawn_with_shortage(stand, Point { ..origin, y: -100.0 }, is_lettering)

  // Each row and each column has its share, which is 8, give or take half.
  for line in 0..32 {
    expect 4 <= rows[line].count("o") <= 12
    expect 4 <= rows.count(row => row[line] == 'o') <= 12
  }

  // No three replacements are in a line, whether across, down or slanting.
  for (across, down) in [(1, 0), (0, 1), (1, 1), (-1, 1)] {
    for y in 0..32 {
      for x in 0..32 {
        expect [0, 1, 2].any(step => rows.get(y + step * down)?.get(x + step * across) != some('o'))
      }
    }
  }
}

test "a shortage is spread over a raked stand that's seen from one side" {
  stand = raked(Card { width: 0.5, height: 0.5, lift: 2.0 }, 0.5, 0.8, 0.5)
  rows = drawn_with_shortage(stand, Point { x: each(-40.0, 40.0), y: -60.0, z: 10.0 })
  for count in replaced_in_blocks(rows) { expect 8 <= count <= 24 }
}

test "a shortage is spread evenly when the cards are smaller than the spacing of the seats" {
  // These are sheets of A3 and A5.
  (width, height) = each((0.297, 0.42), (0.148, 0.21))
  stand = raked(Card { width, height, lift: 2.0 }, 0.6, 0.8, 0.35)
  rows = drawn_with_shortage(stand, Point { x: 0.0, y: -110.0, z: 0.0 })
  for count in replaced_in_blocks(rows) { expect 8 <= count <= 24 }
}

test "a shortage is spread evenly when low cards are seen from high up at one side" {
  stand = raked(Card { width: 0.7, height: 0.1, lift: 2.0 }, 0.61, 0.78, 0.47)
  rows = drawn_with_shortage(stand, Point { x: -52.0, y: -100.0, z: 25.125 })
  for count in replaced_in_blocks(rows) { expect 8 <= count <= 24 }
}

// Lengths are in centimeters.
type CardSide = Int where 10 <= it <= 70
type Pitch = Int where 40 <= it <= 80
type Tread = Int where 0 <= it <= 100
type Rise = Int where 25 <= it <= 70

test "on any stand, with any cards, a shortage is spread more evenly than by chance" (
  card_size: (CardSide, CardSide),
  pitch: Pitch,
  tread: Tread,
  rise: Rise,
  eye: (i8, u8),
  seed: Int,
) {
  card = Card { width: F64(card_size.0) / 100.0, height: F64(card_size.1) / 100.0, lift: 2.0 }
  var stand = raked(card, F64(pitch) / 100.0, F64(tread) / 100.0, F64(rise) / 100.0)

  // The rows may be curved, and the seats may be surveyed to the nearest few centimeters.
  var rng = random.new(seed)
  (curve, error) = each((0.0, 0.0), (0.01, 0.03))
  for edit seat in stand.seats {
    at = seat.position
    seat.position.y = at.y - curve * at.x * at.x
    seat.position.z = at.z + error * rng.float()
  }

  at = Point { x: F64(eye.0) / 2.0, y: -100.0, z: F64(eye.1) / 8.0 }
  counts = replaced_in_blocks(drawn_with_shortage(stand, at))
  for count in counts { expect 8 <= count <= 24 }

  // By chance, the variance would be 64 * 1/4 * 3/4.
  expect counts.sum(count => (count - 16) * (count - 16)) < 12 * counts.size
}

type Shadow = back_rows | one_side | every_other_row | every_other_column | checkered

fn Shadow.covers(self, column: Size, row: Size) -> Bool {
  match self {
    :back_rows => row < 16
    :one_side => column < 16
    :every_other_row => row % 2 == 0
    :every_other_column => column % 2 == 0
    :checkered => (row + column) % 2 == 0
  }
}

test "a shortage is spread evenly over the flagged seats, or over the clear ones if it's worse" {
  shadow = each(Shadow.all)
  var stand = wall(32, 32)
  for index, edit seat in stand.seats {
    seat.is_hard_to_see = shadow.covers(index % 32, index / 32)
  }

  // Each half has 512 seats, and a quarter of one half goes short.
  (reds, is_short_half_flagged) = each((896, true), (384, false))
  design = design_of([each("r", "R")])
  cards = drawn(plan_for(design, stand, stock_of(b: 1_000, r: u32(reds))))
  expect cards.count("r") == reds

  for block in seats_in_blocks() {
    seats = block.filter(seat => stand.seats[seat].is_hard_to_see == is_short_half_flagged)
    replaced = seats.count(seat => cards[seat] == 'b')
    expect (replaced - seats.size / 4).abs() <= 4
  }
}
