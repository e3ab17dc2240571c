// Which seats get a color that's scarce.

import random
import ./color { Rgb }
import ./design { Design }
import ./helpers {
  black, design_of, drawn, origin, plan_for, random_design, random_wall_and_stock, red, stock_of,
  wall, white, with_flags, yellow,
}
import ./mosaic { Supply }
import ./placement { place }
import ./projection { Stand }
import ./reference

test "lettering gets a scarce color, and the background gets the next best" {
  plan = plan_for(design_of(["rRrR"]), wall(4, 1), stock_of(b: 9, w: 9, r: 2, o: 9))
  expect drawn(plan) == "oror"
}

test "a scarce color goes where the next best would look worst" {
  // Red is closer to orange than to black, so the black seats keep the black cards.
  expect drawn(plan_for(design_of(["rrbb"]), wall(4, 1), stock_of(b: 2, o: 2))) == "oobb"
}

// If the slow model says that a color would suit a seat better than the one it got, every card of
// that color has to be with a seat whose group comes as early.
fn expect_no_seat_passed_over(design: Design, stand: Stand, stock: [Supply]) {
  plan = plan_for(design, stand, stock)
  listed = stock.map(supply => supply.color)
  patches = place(design, stand, origin, :whole).patches

  // False sorts first, so lettering comes before background, and then clear before flagged.
  order = List.filled_by(patches.size, seat => {
    (not reference.is_in_lettering(design, patches[seat]), stand.seats[seat].is_hard_to_see)
  })

  for seat, patch in patches {
    given = plan.cards[seat] else continue
    mismatches = listed.map(color => reference.mismatch(design, patch, color, listed))
    for color, mismatch in mismatches {
      // Rounding moves a mismatch up by half a step at most, or down by one and a half.
      if mismatch > mismatches[given] - 2.0 { continue }

      expect plan.cards.count(card => card == some(color)) == stock[color].count
      for holder, card in plan.cards {
        if card == some(color) { expect order[holder] <= order[seat] }
      }
    }
  }
}

test "in any colors, no seat goes without a better card that it had a right to" (
  seed: Int,
  inks: [Rgb; 3],
  colors: [Rgb; 3],
) {
  var rng = random.new(seed)
  design = random_design(edit rng, 12, inks, 2.0 / 3.0)
  (stand, stock) = random_wall_and_stock(edit rng, colors)
  expect_no_seat_passed_over(design, stand, stock)
}

test "with any flags, no seat goes without a better card that it had a right to" (seed: Int) {
  var rng = random.new(seed)
  design = random_design(edit rng, 6, [black, white, red, yellow], 0.5)
  (stand, stock) = random_wall_and_stock(edit rng, [white, red, yellow, black])
  expect_no_seat_passed_over(design, with_flags(stand, _ => rng.below(2) == 0), stock)
}
