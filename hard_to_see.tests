// How a plan serves the seats that are flagged as hard to see.

import random
import ./design { Design }
import ./helpers {
  black, blue, colors_in, design_of, drawn, ink, line_of, marked, origin, pin, plan_for,
  plan_for_row, random_design, random_wall_and_stock, red, stock_of, supplies, unmarked, wall,
  white, with_flags, yellow,
}
import ./mosaic { Plan, Supply, TooFewCards, fill, fill_placed }
import ./placement { Placement, place }
import ./projection { Stand }

test "the clear seats get a short color, and the flagged ones are in the bundle too" {
  plan = plan_for_row("rrrrrr", stock_of(b: 6, r: 4), flagged: [1, 4])
  expect drawn(plan) == "rbrrbr" and plan.bundles["0"] == [2, 0, 4]
  expect drawn(plan_for_row("rrrrrr", stock_of(b: 6, r: 4), flagged: [0, 5])) == "brrrrb"
}

test "the flagged seats share what the clear ones leave" {
  expect drawn(plan_for_row("rrrrrr", stock_of(b: 6, r: 6), flagged: [1, 4])) == "rrrrrr"
  expect drawn(plan_for_row("rrrrrr", stock_of(b: 6, r: 5), flagged: [1, 4])) is "rrrrbr" | "rbrrrr"

  short = drawn(plan_for_row("rrrrrr", stock_of(b: 6, r: 3), flagged: [1, 4]))
  expect short.count("r") == 3 and short.count("b") == 3 and short[1] == 'b' and short[4] == 'b'
}

test "a clear seat comes first even if its replacement would look better" {
  expect drawn(plan_for_row("wy", stock_of(b: 1, w: 1, y: 0))) == "wb"
  expect drawn(plan_for_row("wy", stock_of(b: 1, w: 1, y: 0), flagged: [0])) == "bw"
  expect drawn(plan_for_row("wy", stock_of(b: 1, w: 1, y: 0), flagged: [0, 1])) == "wb"
}

test "a flagged seat needs a card, unless it's blocked" {
  (design, row) = (design_of(["rrrr"]), wall(4, 1, blocked: [0], flagged: [0, 1]))
  before = plan_for(design, row, stock_of(b: 1, r: 2))
  expect drawn(before) == "-brr"

  var plan = copy before
  few = stock_of(r: 2)
  expect fill(edit plan, design, row, origin, few) fails TooFewCards { needed: 3, owned: 2 }
  expect plan == before
}

test "a flagged seat can be a ground seat" {
  beside = plan_for_row("Wrr", stock_of(w: 2, r: 1), flagged: [1])
  expect drawn(beside) == "wwr" and beside.unreadable == [0]

  apart = plan_for_row("Wrr", stock_of(w: 2, r: 1), flagged: [2])
  expect drawn(apart) == "wrw" and apart.unreadable == []
}

test "clear backdrop comes before flagged background" {
  plan = plan_for(design_of(["bb"]), wall(4, 1, flagged: [1, 2]), stock_of(b: 2, r: 2))
  expect drawn(plan) == "brrb"
}

test "a flag doesn't move the full placement" {
  (row, design) = (wall(4, 1, flagged: [2]), design_of(["rr"]))
  var plan = Plan {}
  fill_placed(edit plan, design, row, origin, stock_of(b: 4, r: 3), :full)
  expect (plan.zoom - 2.0).abs() < 1e-9 and drawn(plan) == "rrbr"
  expect place(design, row, origin, :full) == place(design, wall(4, 1), origin, :full)
}

test "flagged lettering comes after clear lettering, but before clear background" {
  expect drawn(plan_for_row("WW", stock_of(b: 1, w: 1), flagged: [0])) == "bw"
  expect drawn(plan_for_row("WW", stock_of(b: 1, w: 1), flagged: [1])) == "wb"
  expect drawn(plan_for_row("Ww", stock_of(b: 1, w: 1), flagged: [0])) == "wb"
  expect drawn(plan_for_row("wWwW", stock_of(b: 1, w: 3), flagged: [0, 1])) == "bwww"
}

test "a flagged seat in printer's black keeps the black card only if it's lettering" {
  stock = supplies([(black, 1), (blue, 1), (white, 1)])
  stand = wall(3, 1, flagged: [0])
  var design = line_of([marked(ink), unmarked(black), unmarked(white)], backdrop: white)
  plan = plan_for(design, stand, stock)
  expect colors_in(plan, stock) == [black, blue, white] and plan.unreadable == []

  design.pixels[0].is_lettering = false
  expect colors_in(plan_for(design, stand, stock), stock) == [blue, black, white]
}

test "flagged lettering is counted, isn't on a gap, and can be unreadable" {
  plan = plan_for_row("bWWb", stock_of(b: 3, w: 1), flagged: [1])
  expect drawn(plan) == "bbwb" and plan.unreadable == [1]
  expect plan.lettering_count == 2 and plan.marked_count == 2 and plan.marked_on_gaps == 0
}

// A small mosaic with no flags, some blocked seats and a card for each seat.
fn random_mosaic(edit rng: random.Rng) -> (Design, Stand, List<Supply>) {
  design = random_design(edit rng, 6, [black, white, red, yellow], 0.5)
  (stand, stock) = random_wall_and_stock(edit rng, [white, red, yellow, black])
  (design, stand, stock)
}

// Returns the plan, or the reason that it's refused.
fn outcome(design: Design, stand: Stand, stock: [Supply], placement: Placement) -> (Plan, Text) {
  var plan = Plan {}
  fill_placed(edit plan, design, stand, origin, stock, placement) catch e { return (plan, "{e}") }
  (plan, "")
}

test "flags change nothing on blocked seats, on every seat, or with plenty of cards" (seed: Int) {
  var rng = random.new(seed)
  (design, stand, stock) = random_mosaic(edit rng)
  plain = outcome(design, stand, stock, :whole)
  expect outcome(design, with_flags(stand, seat => seat.is_blocked), stock, :whole) == plain
  expect outcome(design, with_flags(stand, _ => true), stock, :whole) == plain

  ample = stock.map(supply => Supply { ..supply, count: 12 })
  expect outcome(design, with_flags(stand, _ => rng.below(2) == 0), ample, :whole)
    == outcome(design, stand, ample, :whole)
}

test "flags change no refusal, no zoom and no count" (seed: Int) {
  var rng = random.new(seed)
  (design, stand, stock) = random_mosaic(edit rng)
  pinned = pin(1.0, 1.0, u64(rng.below(14)), 0.1 + rng.float())
  placement: Placement = each(:whole, :full, pinned)
  owned = stock[each(0, 1)..]

  (plain, refusal) = outcome(design, stand, owned, placement)
  flagged = outcome(design, with_flags(stand, _ => rng.below(2) == 0), owned, placement)
  expect flagged.1 == refusal
  expect Plan {
    ..flagged.0,
    cards: plain.cards,
    bundles: plain.bundles,
    unreadable: plain.unreadable,
  } == plain
}
