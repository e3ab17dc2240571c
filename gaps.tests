import random
import ./helpers {
  black, design_of, drawn, drawn_rows, origin, pin, plan_for, plenty, random_design, wall,
}
import ./mosaic { Plan, fill_placed }
import ./projection { Stand }
import ./reference

test "a middle on a patch's edge is inside it, and so is one that's out by under a millionth" {
  (out, on_gaps) = each((0.0, 0), (0.99e-6, 0), (1.01e-6, 1))
  pixel = Patch { left: 0.0, top: 0.0, right: 1.0, bottom: 1.0 }
  patch = each(
    Patch { ..pixel, left: 0.5 + out },
    Patch { ..pixel, top: 0.5 + out },
    Patch { ..pixel, right: 0.5 - out },
    Patch { ..pixel, bottom: 0.5 - out },
  )

  expect marked_on_gaps(design_of(["B"]), wall(1, 1).seats, [patch]) == on_gaps
}

test "a blocked seat is a gap, unless a usable one covers it too" {
  design = design_of(["BB", "bB"])
  all = Patch { left: -1e300, top: -1e300, right: 1e300, bottom: 1e300 }
  expect marked_on_gaps(design, wall(1, 1, blocked: [0]).seats, [all]) == 3
  expect marked_on_gaps(design, wall(2, 1, blocked: [0]).seats, [all, all]) == 0
}

test "by the slow model, the count is right however the patches lie" (seed: Int) {
  var rng = random.new(seed)
  design = random_design(edit rng, 9, [black], 2.0 / 3.0)
  seats = wall(rng.below(20), 1).seats.map(seat => Seat { ..seat, is_blocked: rng.below(4) == 0 })

  // Quarters of a pixel put many middles on an edge.
  patches = seats.map(_ => {
    (left, top) = (F64(rng.below(52) - 12) / 4.0, F64(rng.below(52) - 12) / 4.0)
    (right, bottom) = (left + F64(rng.below(20)) / 4.0, top + F64(rng.below(20)) / 4.0)
    Patch { left, top, right, bottom }
  })

  expect marked_on_gaps(design, seats, patches) == reference.marked_on_gaps(design, seats, patches)
}

// A wall with a stairway in place of its middle column.
fn split_wall(columns: Size, rows: Size) -> Stand {
  var stand = wall(columns, rows)
  stand.seats.retain(seat => seat.position.x != 0.0)
  stand
}

test "what falls on a stairway is lost" {
  plan = plan_for(design_of(["WrWrr", "rrWrW"]), split_wall(5, 2), plenty)
  expect drawn_rows(plan, 4) == ["wrrr", "rrrw"]
}

test "a plan counts the marked pixels, and those that fall on a stairway" {
  plan = plan_for(design_of(["rWr"]), split_wall(7, 1), plenty)
  expect drawn(plan) == "bbrrbb"
  expect plan.lettering_count == 0 and plan.marked_count == 1 and plan.marked_on_gaps == 1

  wider = plan_for(design_of(["WWW"]), split_wall(7, 1), plenty)
  expect wider.marked_count == 3 and wider.marked_on_gaps == 1
}

test "a pin can take the lettering off a stairway" {
  var plan = Plan {}
  pinned = pin(1.5, 0.5, 1, 1.0)
  fill_placed(edit plan, design_of(["rWr"]), split_wall(7, 1), origin, plenty, pinned)
  expect drawn(plan) == "rwrbbb"
  expect plan.marked_count == 1 and plan.marked_on_gaps == 0
}
