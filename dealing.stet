// Decides which seat gets which color: lettering first, then background, and none where it's
// blocked. Within each of those, the clear seats come before the ones that are hard to see.

part proofs/dealing

import ./costs { Bid, Loss, Rank }
import ./requests { Request }
import ./sharing

// Returns each seat's color, as an index into `stock`.
pub fn deal(requests: [Request], stock: [Size]) -> List<Size?> {
  require requests.all(request => request.wish.mismatches.size == stock.size)
  require stock.sum() >= requests.count(request => request.is_usable)
  claim is_allowed(requests, stock, result) and is_best(requests, stock, result)
  claim is_lettering_first(requests, stock, result)
  claim is_clear_first(requests, stock, result)

  queue = queue_of(requests)
  bids = bids_of(requests, queue)
  colors = sharing.share(bids, stock)

  // A better color always has a smaller penalty, so the cheapest color is still the nearest.
  prove every a: u16, b: u16 { (a < b) == (penalty_by_rule(a) < penalty_by_rule(b)) }

  // Were it otherwise, the two seats would lower the total cost by swapping.
  prove every index, seat in queue {
    every other, holder in queue {
      wish = requests[seat].wish
      if requests[seat].rank().comes_before(requests[holder].rank()) {
        wish.mismatches[colors[index]] <= wish.mismatches[colors[other]]
      }
    }
  }

  cards = seated(queue, colors, requests.size)
  prove is_allowed(requests, stock, cards)
  prove in_queue(cards, queue) == colors
  prove every other: List<Size?> {
    if is_allowed(requests, stock, other) { is_as_good(requests, cards, other) }
  } by {
    cheapest_is_best(requests, stock, queue, bids, cards, other)
  }

  cards
}

// Moves each color from its index in the queue to its seat.
fn seated(queue: [Size], colors: [Size], seat_count: Size) -> List<Size?> {
  proved require queue.all_distinct(seat => seat), queue.size == colors.size
  claim result.size == seat_count
  claim every index, seat in queue { seat < seat_count and result[seat] == some(colors[index]) }
  claim every seat, card in result { card is none or queue.has(seat) }
  claim every color: Size { result.count_of(some(color)) == colors.count_of(color) }

  var cards = List<Size?>.filled(seat_count, none)
  for index, seat in queue {
    invariant every other in 0..cards.size { cards[other] is none or queue[..index].has(other) }
    invariant every color: Size {
      cards.count_of(some(color)) == colors[..index].count_of(color)
    }

    cards[seat] = colors[index]
  }

  cards
}

// Just the usable seats have a card, and all of the cards can come from the stock.
pub spec fn is_allowed(requests: [Request], stock: [Size], cards: [Size?]) -> Bool {
  cards.size == requests.size
    and (every seat, request in requests {
      if cards[seat] is some(color) {
        request.is_usable and color < stock.size
      } else {
        not request.is_usable
      }
    })
    and (every color, count in stock { cards.count_of(some(color)) <= count })
}

pub spec fn is_best(requests: [Request], stock: [Size], cards: [Size?]) -> Bool {
  every other: List<Size?> {
    if is_allowed(requests, stock, other) { is_as_good(requests, cards, other) }
  }
}

// The first group whose total differs is better off than in `other`, or none differs.
spec fn is_as_good(requests: [Request], cards: [Size?], other: [Size?]) -> Bool {
  first = gain(requests, cards, other, :clear_lettering)
  second = gain(requests, cards, other, :hard_lettering)
  third = gain(requests, cards, other, :clear_background)
  fourth = gain(requests, cards, other, :hard_background)
  if first != 0 { return first > 0 }
  if second != 0 { return second > 0 }
  if third != 0 { return third > 0 }
  fourth >= 0
}

// The rule has its own groups, so that a slip in `Rank` or `rank_of` can't change it too.
type Group = clear_lettering | hard_lettering | clear_background | hard_background

spec fn is_in(request: Request, group: Group) -> Bool {
  match group {
    :clear_lettering => request.wish.is_lettering and not request.is_hard_to_see
    :hard_lettering => request.wish.is_lettering and request.is_hard_to_see
    :clear_background => not request.wish.is_lettering and not request.is_hard_to_see
    :hard_background => not request.wish.is_lettering and request.is_hard_to_see
  }
}

spec fn gain(requests: [Request], cards: [Size?], other: [Size?], group: Group) -> Int {
  total_penalty(requests, other, group) - total_penalty(requests, cards, group)
}

spec fn total_penalty(requests: [Request], cards: [Size?], group: Group) -> Int {
  range_list(0, requests.size).sum(seat => penalty_at(requests, cards, seat, group))
}

spec fn penalty_at(requests: [Request], cards: [Size?], seat: Int, group: Group) -> Int {
  request = requests.get(seat) else return 0
  some(some(color)) = cards.get(seat) else return 0
  if is_in(request, group) { penalty_by_rule(request.wish.mismatches.get(color) else 0) } else { 0 }
}

// This has its own numbers, so that a slip in `penalty` can't change the rule too.
spec fn penalty_by_rule(mismatch: Int) -> Int { 4 * mismatch + mismatch * mismatch / 10_000 }

// If a color would suit a seat in the lettering better than the one that it got, then every card of
// that color is in use, and in the lettering.
pub spec fn is_lettering_first(requests: [Request], stock: [Size], cards: [Size?]) -> Bool {
  cards.size == requests.size and every seat, request in requests {
    if request.wish.is_lettering and cards[seat] is some(given) {
      mismatches = request.wish.mismatches
      given < mismatches.size == stock.size and every color, count in stock {
        if mismatches[color] < mismatches[given] {
          cards.count_of(some(color)) == count and every holder, card in cards {
            card != some(color) or requests[holder].wish.is_lettering
          }
        }
      }
    }
  }
}

// If a color would suit a clear seat better than the one that it got, then every card of that color
// is in use. None is at a seat that's hard to see, unless that's lettering and this is background.
pub spec fn is_clear_first(requests: [Request], stock: [Size], cards: [Size?]) -> Bool {
  cards.size == requests.size and every seat, request in requests {
    if not request.is_hard_to_see and cards[seat] is some(given) {
      mismatches = request.wish.mismatches
      given < mismatches.size == stock.size and every color, count in stock {
        if mismatches[color] < mismatches[given] {
          cards.count_of(some(color)) == count and every holder, card in cards {
            card != some(color)
              or not requests[holder].is_hard_to_see
              or (requests[holder].wish.is_lettering and not request.wish.is_lettering)
          }
        }
      }
    }
  }
}

// Returns the indexes of the usable seats, in turn, with the clear ones first. It's their ranks
// that put those first in the plan, but this order saves time, as fewer cards have to be taken
// back.
fn queue_of(requests: [Request]) -> List<Size> {
  claim is_queue_for(result, requests)

  var queue = List<Size>()
  for seat, request in requests {
    if request.is_usable { queue.push(seat) }
  }

  queue.sort_by_int(seat => requests[seat].turn)
  queue.sort_by_int(seat => Int(requests[seat].is_hard_to_see))
  queue
}

// What a mismatch counts for in a plan's total, in quarters of a step. The square makes a large
// mismatch count for a little more than two halves. Without it, all the seats that are darker than
// two gray cards would gain the same from the darker card, and rounding would decide who gets it.
// With it, rounding can only decide between seats, or cards, that the eye can barely tell apart.
fn penalty(mismatch: u16) -> Loss {
  claim result == penalty_by_rule(mismatch)

  steps = Int(mismatch)
  Loss(4 * steps + steps * steps / 10_000)
}

fn bids_of(requests: [Request], queue: [Size]) -> List<Bid> {
  claim are_bids_of(result, requests, queue)

  var bids = List<Bid>()
  for seat in queue {
    request = requests[seat]
    bids.push(Bid { rank: request.rank(), losses: request.wish.mismatches.map(penalty) })
  }

  bids
}

spec fn are_bids_of(bids: [Bid], requests: [Request], queue: [Size]) -> Bool {
  bids.size == queue.size and every index, seat in queue {
    seat < requests.size
      and bids[index].rank == requests[seat].rank()
      and bids[index].losses.size == requests[seat].wish.mismatches.size
      and every color, mismatch in requests[seat].wish.mismatches {
        bids[index].losses[color] == penalty_by_rule(mismatch)
      }
  }
}
