// What a plan says about lettering that doesn't stand out.

import random
import ./color { Rgb }
import ./helpers {
  Dark, black, design_of, drawn, gray, line_of, marked, origin, plan_for, plan_for_row,
  random_design, rgb, stand_of, stock_of, supplies, unmarked, wall, yellow,
}
import ./mosaic { Plan, Supply, TooFewCards, fill }
import ./projection { BadView, Card, Point, Seat, Stand }
import ./reference

const no_white = stock_of(b: 10, w: 0, y: 10)

test "lettering that gets the color of its ground is unreadable" {
  plan = plan_for_row("yWyWy", no_white)
  expect drawn(plan) == "yyyyy"
  expect plan.lettering_count == 2 and plan.unreadable == [1, 3]
}

test "lettering is unreadable too when its color isn't in the stock at all" {
  plan = plan_for_row("yWyWy", supplies([(yellow, 10), (black, 10)]))
  expect plan.lettering_count == 2 and plan.unreadable == [1, 3]
}

test "lettering that gets its own color is unreadable if the ground gets it too" {
  plan = plan_for_row("yWyWy", stock_of(b: 10, w: 10, y: 0))
  expect drawn(plan) == "wwwww"
  expect plan.lettering_count == 2 and plan.unreadable == [1, 3]
}

test "a refusal keeps the number and the list, and a new plan replaces them" {
  var plan = plan_for_row("yWyWy", no_white)
  (design, row) = (design_of(["yWyWy"]), wall(5, 1))
  expect fill(edit plan, design, row, origin, supplies([(yellow, 4)])) fails TooFewCards { .. }
  expect plan.lettering_count == 2 and plan.unreadable == [1, 3]

  at_the_seat = Point { ..origin, y: 100.0 }
  expect fill(edit plan, design, wall(1, 1), at_the_seat, no_white) fails BadView.no_direction
  expect plan == plan_for_row("yWyWy", no_white)

  fill(edit plan, design, row, origin, stock_of(b: 10, w: 2, y: 10))
  expect drawn(plan) == "ywywy"
  expect plan.lettering_count == 2 and plan.unreadable == []

  fill(edit plan, design_of(["yyy"]), wall(3, 1), origin, no_white)
  expect plan.lettering_count == 0 and plan.unreadable == []
}

test "an empty plan has no lettering" {
  plan = Plan {}
  expect plan.lettering_count == 0 and plan.unreadable == []
}

test "each seat is compared with the ground that's nearest to it" {
  plan = plan_for_row("bWWWWy", no_white)
  expect drawn(plan) == "byyyyy"
  expect plan.lettering_count == 4 and plan.unreadable == [3, 4]
}

test "a blocked seat is neither ground nor lettering" {
  without_ground = plan_for_row("bWWWWy", no_white, blocked: [5])
  expect without_ground.lettering_count == 4 and without_ground.unreadable == []

  without_letter = plan_for_row("bWWWWy", no_white, blocked: [4])
  expect without_letter.lettering_count == 3 and without_letter.unreadable == [3]
}

test "the ground seat may be in another row" {
  var stand = wall(2, 2)
  stand.card.width = 3.0
  for edit seat in stand.seats { seat.position.x *= 3.0 }
  plan = plan_for(design_of(["WWWbbb", "yyybbb"]), stand, no_white)
  expect drawn(plan) == "ybyb"
  expect plan.lettering_count == 1 and plan.unreadable == [0]
}

test "a seat that shows the backdrop can be the ground seat" {
  plan = plan_for(design_of(["B"]), wall(3, 1), no_white)
  expect plan.lettering_count == 1 and plan.unreadable == [1]
}

// Plans a seat of lettering and one of ground, with one card of each one's color.
fn plan_for_pair(ground: Rgb, letter: Rgb) -> Plan {
  design = line_of([marked(letter), unmarked(ground)])
  plan_for(design, wall(2, 1), supplies([(letter, 1), (ground, 1)]))
}

test "cards that are 1,000 steps apart can be read, and 999 can't" {
  expect plan_for_pair(gray(180), gray(212)).unreadable == []
  expect plan_for_pair(gray(181), gray(213)).unreadable == [0]
}

test "a letter in one black is unreadable on another, but one that's just over the blacks isn't" {
  expect plan_for_pair(black, gray(20)).unreadable == [0]

  plan = plan_for_pair(black, gray(46))
  expect plan.unreadable == [] and plan.cards == [some(0), some(1)]
}

test "nothing is unreadable if all of the seats are in the lettering, or none are" {
  all = plan_for_row("WWW", no_white)
  expect all.lettering_count == 3 and all.unreadable == []

  plain = plan_for_row("yyy", no_white)
  expect plain.lettering_count == 0 and plain.unreadable == []
}

test "the nearest ground is found even if it's too many pixels away to square" {
  // The picture is as small as a card, so it covers only the seat at 0.
  positions = [-6.0, 3.0, 0.0, -2.0, -1.0, 6.0].map(x => (x, 100.0, 0.0))
  stand = stand_of(positions, Card { width: 1e-200, height: 1e-200, lift: 0.0 })
  for yellows in 1..=6 {
    plan = plan_for(design_of(["Y"]), stand, stock_of(b: u32(6 - yellows), y: u32(yellows)))
    expect plan.lettering_count == 1
    expect plan.unreadable.has(2) == (plan.cards[2] == plan.cards[4])
  }
}

// On a grid, many seats are equally near, and some are in the same position.
fn crowded_stand(edit rng: random.Rng, size: Size, is_grid: Bool) -> Stand {
  seats = List.filled_by(size, _ => {
    (x, y, z) = if is_grid {
      (F64(rng.below(9) - 4), 100.0, F64(rng.below(9) - 4))
    } else {
      (20.0 * rng.float(), 80.0 + 40.0 * rng.float(), 10.0 * rng.float())
    }

    Seat { row: "{z}", position: Point { x, y, z }, is_blocked: rng.below(6) == 0 }
  })

  Stand { seats, card: Card { width: 0.2 + rng.float(), height: 0.2 + rng.float(), lift: 0.0 } }
}

test "by the slow model, a plan lists every unreadable seat and no other" (
  seed: Int,
  colors: [Rgb; 2],
  level: u8,
) {
  var rng = random.new(seed)
  stand = crowded_stand(edit rng, 1 + rng.below(each(3, 100)), each(false, true))

  // The two grays are about 1,000 steps apart.
  inks = [colors[0], colors[1], gray(level / 2), gray(level / 2 + u8(22 + rng.below(12)))]
  share = rng.float()
  design = random_design(edit rng, 6, inks, share)
  var stock = inks.map(color => Supply { color, count: 0 })
  for _ in stand.seats { stock[rng.below(4)].count += 1 }

  var plan = Plan { lettering_count: 1, unreadable: [0] }
  fill(edit plan, design, stand, origin, stock)

  patches = projection.project(stand, origin, design.width, design.height)
  usable = List<Size>
    .filled_by(patches.size, seat => seat)
    .filter(seat => not stand.seats[seat].is_blocked)
  lettering = usable.filter(seat => reference.is_in_lettering(design, patches[seat]))
  ground = usable.filter(seat => not lettering.has(seat))
  expect plan.lettering_count == lettering.size
  expect plan.unreadable == lettering.filter(seat => plan.unreadable.has(seat))
  if ground.is_empty() {
    expect plan.unreadable == []
    return
  }

  shown = plan.cards.map(card => if card is some(color) {
    reference.counted(inks[color], inks)
  } else {
    black
  })

  for seat in lettering {
    expect reference.nearest_seats(patches, seat, ground).any(other => {
      plan.unreadable.has(seat) == (reference.distance(shown[seat], shown[other]).round() < 1000.0)
    })
  }
}

test "on a stand of nothing but black cards, no lettering can be read" (
  batches: [[Dark; 3]; 3],
  colors: [Rgb; 6],
) {
  stock = batches.map(levels => Supply { color: rgb(levels[0], levels[1], levels[2]), count: 2 })
  var design = design_of(["BbBbBb"])
  for index, color in colors { design.pixels[index].color = color }
  expect plan_for(design, wall(6, 1), stock).unreadable == [0, 2, 4]
}
