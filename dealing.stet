// Decides which seat gets which color: lettering first, then background, and none where it's
// blocked.

import ./design { Wish }
import ./holdings { Cost }
import ./sharing

// Where seats have an equal claim to a scarce color, the ones with the lower `turn` get it.
pub data Request { is_usable: Bool, wish: Wish, turn: Int }

// Returns each seat's color, as an index into `stock`.
pub fn deal(requests: [Request], stock: [Size]) -> List<Size?> {
  require requests.all(request => request.wish.mismatches.size == stock.size)
  require stock.sum() >= requests.count(request => request.is_usable)
  claim result.size == requests.size
  claim every seat, request in requests { (result[seat] is not none) == request.is_usable }
  claim every card in result {
    if card is some(color) { color < stock.size }
  }

  claim every color, count in stock { result.count_of(some(color)) <= count }
  claim is_lettering_first(requests, stock, result)

  queue = queue_of(requests)
  costs = costs_of(requests, queue)
  colors = sharing.share(costs, stock)

  // Were it otherwise, the two seats would lower the total cost by swapping.
  prove every place, seat in queue {
    every other, holder in queue {
      wish = requests[seat].wish
      if wish.is_lettering and not requests[holder].wish.is_lettering {
        wish.mismatches[colors[place]] <= wish.mismatches[colors[other]]
      }
    }
  }

  seated(queue, colors, requests.size)
}

// Moves each color from its place in the queue to its seat.
fn seated(queue: [Size], colors: [Size], seat_count: Size) -> List<Size?> {
  proved require queue.all_distinct(seat => seat), queue.size == colors.size
  claim result.size == seat_count
  claim every place, seat in queue { seat < seat_count and result[seat] == some(colors[place]) }
  claim every seat, card in result { card is none or queue.has(seat) }
  claim every color: Size { result.count_of(some(color)) == colors.count_of(color) }

  var cards = List<Size?>.filled(seat_count, none)
  for place, seat in queue {
    invariant cards.size == seat_count
    invariant every done in 0..place {
      queue[done] < seat_count and cards[queue[done]] == some(colors[done])
    }

    invariant every other in 0..cards.size { cards[other] is none or queue[..place].has(other) }
    invariant every color: Size {
      cards.count_of(some(color)) == colors[..place].count_of(color)
    }

    cards[seat] = colors[place]
  }

  cards
}

// If a color would suit a seat in the lettering better than the one that it got, then every card of
// that color is in use, and in the lettering.
pub spec fn is_lettering_first(requests: [Request], stock: [Size], cards: [Size?]) -> Bool {
  cards.size == requests.size and every seat, request in requests {
    if request.wish.is_lettering and cards[seat] is some(given) {
      mismatches = request.wish.mismatches
      given < mismatches.size == stock.size and every color, count in stock {
        if mismatches[color] < mismatches[given] {
          cards.count_of(some(color)) == count and every holder, card in cards {
            card != some(color) or requests[holder].wish.is_lettering
          }
        }
      }
    }
  }
}

// Returns the indexes of the usable seats, in turn.
fn queue_of(requests: [Request]) -> List<Size> {
  claim result.all_distinct(seat => seat)
  claim every seat in result { seat < requests.size and requests[seat].is_usable }
  claim every seat, request in requests {
    if request.is_usable { result.has(seat) }
  }

  var queue = List<Size>()
  for seat, request in requests {
    if request.is_usable { queue.push(seat) }
  }

  queue.sort_by_int(seat => requests[seat].turn)
  queue
}

// The smallest loss in the lettering costs more than the worst possible background. So the
// lettering comes out as if it had the stock to itself, and only its ties are settled to suit the
// background.
fn costs_of(requests: [Request], queue: [Size]) -> List<List<Cost>> {
  claim are_costs_of(result, requests, queue)

  var costs = List<List<Cost>>()
  for seat in queue {
    wish = requests[seat].wish
    weight = if wish.is_lettering { queue.size << 16 } else { 1 }
    costs.push(wish.mismatches.map(mismatch => weight * Int(mismatch)))
  }

  costs
}

spec fn are_costs_of(costs: [List<Cost>], requests: [Request], queue: [Size]) -> Bool {
  costs.size == queue.size and every place, seat in queue {
    seat < requests.size
      and costs[place].size == requests[seat].wish.mismatches.size
      and every color, mismatch in requests[seat].wish.mismatches {
        costs[place][color]
          == if requests[seat].wish.is_lettering { (queue.size << 16) * mismatch } else { mismatch }
      }
  }
}
