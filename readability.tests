// What a plan says about lettering that doesn't stand out.

import random
import ./design { Design, Pixel, Rgb }
import ./mosaic { Plan, Supply, TooFewCards, fill }
import ./projection { BadView, Card, Point, Seat, Stand }
import ./reference

const white = Rgb { red: 255, green: 255, blue: 255 }
const yellow = Rgb { red: 255, green: 215, blue: 0 }
const black = Rgb { red: 0, green: 0, blue: 0 }

// The tests draw colors as these letters, in the order of the stock. A capital is lettering.
const palette = [white, yellow, black]
const letters = "wyb"

fn stock_of(counts: [u32; 3]) -> List<Supply> {
  List.filled_by(3, index => Supply { color: palette[index], count: counts[index] })
}

const no_white = stock_of([0, 10, 10])

fn design_of(rows: [Str]) -> Design {
  pixels = rows.flat_map(row => row.bytes.map(letter => Pixel {
    color: palette[letters.bytes.find(letter.lower_ascii()) else panic("not a color")],
    is_lettering: letter is 'A'..='Z',
  }))

  Design { width: rows[0].size, height: rows.size, pixels, backdrop: black }
}

fn seat_at(x: F64, z: F64) -> Seat {
  Seat { row: "{z}", position: Point { x, y: 100.0, z }, is_blocked: false }
}

// Plans a design that's one pixel high, on a line of seats that each cover one pixel.
fn fill_line(edit plan: Plan, design: Design, stock: [Supply], blocked: Size? = none) {
  seats = List.filled_by(design.width, index => {
    Seat { ..seat_at(F64(index), 0.0), is_blocked: blocked == some(index) }
  })

  stand = Stand { seats, card: Card { width: 1.0, height: 1.0, lift: 0.0 } }
  fill(edit plan, design, stand, Point { x: F64(seats.size - 1) / 2.0, y: 0.0, z: 0.0 }, stock)
}

fn plan_for(line: Str, stock: [Supply], blocked: Size? = none) -> Plan {
  var plan = Plan {}
  fill_line(edit plan, design_of([line]), stock, blocked)
  plan
}

// Draws the cards, with a dash for a seat that has none.
fn drawn(plan: Plan) -> Text {
  plan.cards.map(card => if card is some(color) { letters[color..color + 1] } else { "-" }).join("")
}

test "lettering that gets the color of its ground is unreadable" {
  plan = plan_for("yWyWy", no_white)
  expect drawn(plan) == "yyyyy"
  expect plan.lettering_count == 2 and plan.unreadable == [1, 3]
}

test "lettering is unreadable too when its color isn't in the stock at all" {
  plan = plan_for("yWyWy", no_white[1..])
  expect plan.lettering_count == 2 and plan.unreadable == [1, 3]
}

test "lettering that gets its own color is unreadable if the ground gets it too" {
  plan = plan_for("yWyWy", stock_of([10, 0, 10]))
  expect drawn(plan) == "wwwww"
  expect plan.lettering_count == 2 and plan.unreadable == [1, 3]
}

test "a refusal keeps the number and the list, and a new plan replaces them" {
  var plan = plan_for("yWyWy", no_white)
  design = design_of(["yWyWy"])
  expect fill_line(edit plan, design, [Supply { color: yellow, count: 4 }]) fails TooFewCards { .. }
  expect plan.lettering_count == 2 and plan.unreadable == [1, 3]

  stand = Stand { seats: [seat_at(0.0, 0.0)], card: Card { width: 1.0, height: 1.0, lift: 0.0 } }
  expect fill(
    edit plan,
    design,
    stand,
    stand.seats[0].position,
    no_white,
  ) fails BadView.no_direction
  expect plan == plan_for("yWyWy", no_white)

  fill_line(edit plan, design, stock_of([2, 10, 10]))
  expect drawn(plan) == "ywywy"
  expect plan.lettering_count == 2 and plan.unreadable == []

  fill_line(edit plan, design_of(["yyy"]), no_white)
  expect plan.lettering_count == 0 and plan.unreadable == []
}

test "an empty plan has no lettering" {
  plan = Plan {}
  expect plan.lettering_count == 0 and plan.unreadable == []
}

test "each seat is compared with the ground that's nearest to it" {
  plan = plan_for("bWWWWy", no_white)
  expect drawn(plan) == "byyyyy"
  expect plan.lettering_count == 4 and plan.unreadable == [3, 4]
}

test "a blocked seat is neither ground nor lettering" {
  without_ground = plan_for("bWWWWy", no_white, blocked: 5)
  expect without_ground.lettering_count == 4 and without_ground.unreadable == []

  without_letter = plan_for("bWWWWy", no_white, blocked: 4)
  expect without_letter.lettering_count == 3 and without_letter.unreadable == [3]
}

test "the ground seat may be in another row" {
  seats = [seat_at(0.0, 1.0), seat_at(3.0, 1.0), seat_at(0.0, 0.0), seat_at(3.0, 0.0)]
  stand = Stand { seats, card: Card { width: 3.0, height: 1.0, lift: 0.0 } }
  var plan = Plan {}
  fill(
    edit plan,
    design_of(["WWWbbb", "yyybbb"]),
    stand,
    Point { x: 1.5, y: 0.0, z: 0.5 },
    no_white,
  )
  expect drawn(plan) == "ybyb"
  expect plan.lettering_count == 1 and plan.unreadable == [0]
}

test "a seat that shows the backdrop can be the ground seat" {
  seats = [seat_at(0.0, 0.0), seat_at(1.0, 0.0), seat_at(2.0, 0.0)]
  stand = Stand { seats, card: Card { width: 1.0, height: 1.0, lift: 0.0 } }
  var plan = Plan {}
  fill(edit plan, design_of(["B"]), stand, Point { x: 1.0, y: 0.0, z: 0.0 }, no_white)
  expect plan.lettering_count == 1 and plan.unreadable == [1]
}

fn gray(level: u8) -> Rgb { Rgb { red: level, green: level, blue: level } }

fn unreadable_on(ground: Rgb, letter: Rgb) -> List<Size> {
  pixels = [
    Pixel { color: letter, is_lettering: true },
    Pixel { color: ground, is_lettering: false },
  ]
  stock = pixels.map(pixel => Supply { color: pixel.color, count: 1 })
  var plan = Plan {}
  fill_line(edit plan, Design { width: 2, height: 1, pixels, backdrop: black }, stock)
  plan.unreadable
}

test "cards that are 1,000 steps apart can be read, and 999 can't" {
  expect unreadable_on(gray(180), gray(212)) == []
  expect unreadable_on(gray(181), gray(213)) == [0]
}

test "a letter in one black is unreadable on another, but one that's just over the blacks isn't" {
  expect unreadable_on(black, gray(20)) == [0]
  expect unreadable_on(black, gray(46)) == []

  var plan = Plan {}, design = design_of(["Bb"])
  design.pixels[0].color = gray(46)
  fill_line(edit plan, design, [
    Supply { color: gray(46), count: 1 },
    Supply { color: black, count: 1 },
  ])
  expect plan.cards == [some(0), some(1)]
}

test "nothing is unreadable if all of the seats are in the lettering, or none are" {
  all = plan_for("WWW", no_white)
  expect all.lettering_count == 3 and all.unreadable == []

  plain = plan_for("yyy", no_white)
  expect plain.lettering_count == 0 and plain.unreadable == []
}

test "the nearest ground is found even if it's too many pixels away to square" {
  // The picture is as small as a card, so it covers only the seat at 0.
  seats = [-6.0, 3.0, 0.0, -2.0, -1.0, 6.0].map(x => seat_at(x, 0.0))
  stand = Stand { seats, card: Card { width: 1e-200, height: 1e-200, lift: 0.0 } }
  for yellows in 1..=6 {
    var plan = Plan {}
    stock = stock_of([0, u32(yellows), u32(6 - yellows)])
    fill(edit plan, design_of(["Y"]), stand, Point { x: 0.0, y: 0.0, z: 0.0 }, stock)
    expect plan.lettering_count == 1
    expect plan.unreadable.has(2) == (plan.cards[2] == plan.cards[4])
  }
}

// On a grid, many seats are equally near, and some are in the same place.
fn random_stand(edit rng: random.Rng, size: Size, is_grid: Bool) -> Stand {
  seats = List.filled_by(size, _ => {
    (x, y, z) = if is_grid {
      (F64(rng.below(9) - 4), 100.0, F64(rng.below(9) - 4))
    } else {
      (20.0 * rng.float(), 80.0 + 40.0 * rng.float(), 10.0 * rng.float())
    }

    Seat { row: "{z}", position: Point { x, y, z }, is_blocked: rng.below(6) == 0 }
  })

  Stand { seats, card: Card { width: 0.2 + rng.float(), height: 0.2 + rng.float(), lift: 0.0 } }
}

test "by the slow model, a plan lists every unreadable seat and no other" (
  seed: Int,
  colors: [Rgb; 2],
  level: u8,
) {
  var rng = random.new(seed)
  stand = random_stand(edit rng, 1 + rng.below(each(3, 100)), each(false, true))

  // The two grays are about 1,000 steps apart.
  inks = [colors[0], colors[1], gray(level / 2), gray(level / 2 + u8(22 + rng.below(12)))]
  (width, height, share) = (1 + rng.below(6), 1 + rng.below(6), rng.float())
  pixels = List.filled_by(width * height, _ => {
    Pixel { color: inks[rng.below(4)], is_lettering: rng.float() < share }
  })

  design = Design { width, height, pixels, backdrop: inks[0] }
  var stock = inks.map(color => Supply { color, count: 0 })
  for _ in stand.seats { stock[rng.below(4)].count += 1 }

  var plan = Plan { lettering_count: 1, unreadable: [0] }
  eye = Point { x: 0.0, y: 0.0, z: 0.0 }
  fill(edit plan, design, stand, eye, stock)

  patches = projection.project(stand, eye, width, height)
  usable = List<Size>
    .filled_by(patches.size, seat => seat)
    .filter(seat => not stand.seats[seat].is_blocked)
  lettering = usable.filter(seat => reference.is_in_lettering(design, patches[seat]))
  ground = usable.filter(seat => not lettering.has(seat))
  expect plan.lettering_count == lettering.size
  expect plan.unreadable == lettering.filter(seat => plan.unreadable.has(seat))
  if ground.is_empty() {
    expect plan.unreadable == []
    return
  }

  shown = plan.cards.map(card => if card is some(color) {
    reference.counted(inks[color], inks)
  } else {
    black
  })

  for seat in lettering {
    expect reference.nearest_seats(patches, seat, ground).any(other => {
      plan.unreadable.has(seat) == (reference.distance(shown[seat], shown[other]).round() < 1000.0)
    })
  }
}

type Dark = u8 where it <= 45

test "on a stand of nothing but black cards, no lettering can be read" (
  batches: [[Dark; 3]; 3],
  colors: [Rgb; 6],
) {
  stock = batches.map(levels => {
    Supply { color: Rgb { red: levels[0], green: levels[1], blue: levels[2] }, count: 2 }
  })

  var plan = Plan {}, design = design_of(["BbBbBb"])
  for index, color in colors { design.pixels[index].color = color }
  fill_line(edit plan, design, stock)
  expect plan.unreadable == [0, 2, 4]
}
