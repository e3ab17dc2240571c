// Finds the seats in the lettering whose cards don't stand out from the ground around them.

import ./color { Shade }
import ./nearby { GridPoint, squared_distance_by_rule }
import ./requests { Request }

// Cards that are fewer steps apart than this look alike from across the pitch.
const steps_to_stand_out = 1_000

// Returns the seats in the lettering whose cards look like that of their ground seat, in rising
// order. The ground seat is the nearest usable one that isn't in the lettering. `shades` has what
// each color of the stock counts as.
pub fn unreadable_seats(
  requests: [Request],
  middles: [GridPoint],
  cards: [Size?],
  shades: [Shade],
) -> List<Size> {
  require middles.size == requests.size, cards.size == requests.size
  claim is_list_for(result, requests, middles, cards, shades)

  seats = List<Size>.filled_by(requests.size, seat => seat)
  lettering = seats.filter(seat => requests[seat].is_lettering())
  ground = seats.filter(seat => requests[seat].is_ground())
  ground_seats = nearby.nearest_to_each(middles, lettering, ground)
  unreadable = lettering.filter(seat => {
    ground_seats[seat] is some(other) and look_alike(cards[seat], cards[other], shades)
  })

  prove every index in 1..unreadable.size { unreadable[index - 1] < unreadable[index] }
  prove every seat, request in requests { ground.has(seat) == is_ground(request) }
  prove every seat, request in requests {
    lettering.has(seat) == (request.is_usable and request.wish.is_lettering)
  }

  prove every seat in lettering {
    if ground_seats[seat] is some(other) {
      is_ground_seat(other, middles[seat], requests, middles)
        and unreadable.has(seat) == are_too_close(cards, seat, other, shades)
    } else {
      ground.is_empty() and not unreadable.has(seat)
    }
  }

  unreadable
}

fn look_alike(a: Size?, b: Size?, shades: [Shade]) -> Bool {
  (some(first), some(second)) = (a, b) else panic("every usable seat has a card")
  color.distance(shades[first], shades[second]) < steps_to_stand_out
}

// The terms below state the rule with their own numbers and tests, so that a slip in the code can't
// change them too. Where several seats could be the ground seat, the list has to agree with one.
pub spec fn is_list_for(
  listed: [Size],
  requests: [Request],
  middles: [GridPoint],
  cards: [Size?],
  shades: [Shade],
) -> Bool {
  middles.size == requests.size
    and (every index in 1..listed.size { listed[index - 1] < listed[index] })
    and (every seat in listed { seat < requests.size })
    and every seat, request in requests {
      if request.is_usable
          and request.wish.is_lettering
          and (any other in requests { is_ground(other) }) {
        any other in 0..requests.size {
          is_ground_seat(other, middles[seat], requests, middles)
            and listed.has(seat) == are_too_close(cards, seat, other, shades)
        }
      } else {
        not listed.has(seat)
      }
    }
}

spec fn is_ground(request: Request) -> Bool { request.is_usable and not request.wish.is_lettering }

spec fn is_ground_seat(
  seat: Int,
  middle: GridPoint,
  requests: [Request],
  middles: [GridPoint],
) -> Bool {
  0 <= seat < requests.size == middles.size
    and is_ground(requests[seat])
    and every other, request in requests {
      not is_ground(request)
        or squared_distance_by_rule(middle, middles[seat])
          <= squared_distance_by_rule(middle, middles[other])
    }
}

spec fn are_too_close(cards: [Size?], a: Int, b: Int, shades: [Shade]) -> Bool {
  some(some(first)) = cards.get(a) else return false
  some(some(second)) = cards.get(b) else return false
  first < shades.size
    and second < shades.size
    and color.distance_by_rule(shades[first], shades[second]) < 1_000
}
