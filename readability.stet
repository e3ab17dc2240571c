// Finds the seats in the lettering whose cards don't stand out from the ground around them.

import ./color { Shade }
import ./nearby { Place }
import ./requests { Request }

// Cards that are fewer steps apart than this look alike from across the pitch.
const steps_to_stand_out = 1_000

// Returns the seats in the lettering whose cards look like that of their ground seat, in rising
// order. The ground seat is the nearest usable one that isn't in the lettering.
pub fn unreadable_seats(
  requests: [Request],
  places: [Place],
  cards: [Size?],
  palette: [Shade],
) -> List<Size> {
  require places.size == requests.size, cards.size == requests.size
  claim is_list_for(result, requests, places, cards, palette)

  seats = List<Size>.filled_by(requests.size, seat => seat)
  lettering = seats.filter(seat => requests[seat].is_lettering())
  ground = seats.filter(seat => requests[seat].is_ground())
  ground_seats = nearby.nearest_to_each(places, lettering, ground)
  unreadable = lettering.filter(seat => {
    ground_seats[seat] is some(other) and look_alike(cards[seat], cards[other], palette)
  })

  prove every index in 1..unreadable.size { unreadable[index - 1] < unreadable[index] }
  prove every seat, request in requests { ground.has(seat) == is_ground(request) }
  prove every seat, request in requests {
    lettering.has(seat) == (request.is_usable and request.wish.is_lettering)
  }

  prove every seat in lettering {
    if ground_seats[seat] is some(other) {
      is_ground_seat(other, places[seat], requests, places)
        and unreadable.has(seat) == are_too_close(cards, seat, other, palette)
    } else {
      ground.is_empty() and not unreadable.has(seat)
    }
  }

  unreadable
}

fn look_alike(a: Size?, b: Size?, palette: [Shade]) -> Bool {
  (some(first), some(second)) = (a, b) else panic("every usable seat has a card")
  color.distance(palette[first], palette[second]) < steps_to_stand_out
}

// The terms below state the rule with their own numbers and tests, so that a slip in the code can't
// change them too. Where several seats could be the ground seat, the list has to agree with one.
pub spec fn is_list_for(
  listed: [Size],
  requests: [Request],
  places: [Place],
  cards: [Size?],
  palette: [Shade],
) -> Bool {
  places.size == requests.size
    and (every index in 1..listed.size { listed[index - 1] < listed[index] })
    and (every seat in listed { seat < requests.size })
    and every seat, request in requests {
      if request.is_usable
          and request.wish.is_lettering
          and (any other in requests { is_ground(other) }) {
        any other in 0..requests.size {
          is_ground_seat(other, places[seat], requests, places)
            and listed.has(seat) == are_too_close(cards, seat, other, palette)
        }
      } else {
        not listed.has(seat)
      }
    }
}

spec fn is_ground(request: Request) -> Bool { request.is_usable and not request.wish.is_lettering }

spec fn is_ground_seat(seat: Int, place: Place, requests: [Request], places: [Place]) -> Bool {
  0 <= seat < requests.size == places.size
    and is_ground(requests[seat])
    and every other, request in requests {
      not is_ground(request) or nearby.gap(place, places[seat]) <= nearby.gap(place, places[other])
    }
}

spec fn are_too_close(cards: [Size?], a: Int, b: Int, palette: [Shade]) -> Bool {
  some(some(first)) = cards.get(a) else return false
  some(some(second)) = cards.get(b) else return false
  first < palette.size
    and second < palette.size
    and color.distance_by_rule(palette[first], palette[second]) < 1_000
}
