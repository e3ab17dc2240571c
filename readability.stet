// Finds the seats in the lettering whose cards don't stand out from the ground around them.

import ./dealing { Request }
import ./design { Shade }
import ./nearby
import ./projection { Patch }

// Cards that are fewer steps apart than this look alike from across the pitch.
const steps_to_stand_out = 1_000

// Returns the seats in the lettering whose cards look like that of their ground seat, in rising
// order. The ground seat is the nearest usable one that isn't in the lettering.
pub fn unreadable_seats(
  requests: [Request],
  patches: [Patch],
  cards: [Size?],
  palette: [Shade],
) -> List<Size> {
  seats = List<Size>.filled_by(requests.size, seat => seat)
  lettering = seats.filter(seat => requests[seat].is_lettering())
  ground = seats.filter(seat => requests[seat].is_ground())
  ground_seats = nearby.nearest_to_each(nearby.places_of(patches), lettering, ground)
  lettering.filter(seat => {
    ground_seats[seat] is some(other) and look_alike(cards[seat], cards[other], palette)
  })
}

fn look_alike(a: Size?, b: Size?, palette: [Shade]) -> Bool {
  (some(first), some(second)) = (a, b) else panic("every usable seat has a card")
  design.distance(palette[first], palette[second]) < steps_to_stand_out
}
