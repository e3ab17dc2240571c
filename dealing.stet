// Decides which seat gets which color: lettering first, then background, and none where it's
// blocked.

import ./design { Wish }
import ./holdings { Cost }
import ./sharing

// Where seats have an equal claim to a scarce color, the ones with the lower `turn` get it.
pub data Request { is_usable: Bool, wish: Wish, turn: Int }

// Returns each seat's color, as an index into `stock`.
pub fn deal(requests: [Request], stock: [Size]) -> List<Size?> {
  require requests.all(request => request.wish.mismatches.size == stock.size)
  require stock.sum() >= requests.count(request => request.is_usable)
  claim result.size == requests.size
  claim every seat, request in requests { (result[seat] is not none) == request.is_usable }
  claim every card in result {
    if card is some(color) { color < stock.size }
  }

  claim every color, count in stock { result.count_of(some(color)) <= count }

  queue = queue_of(requests)
  colors = sharing.share(queue.map(seat => costs_of(requests[seat].wish, queue.size)), stock)
  var cards = List<Size?>.filled(requests.size, none)
  for place, seat in queue {
    invariant cards.size == requests.size
    invariant every done in 0..place { cards[queue[done]] == some(colors[done]) }
    invariant every other in 0..cards.size { cards[other] is none or queue[..place].has(other) }
    invariant every color in 0..stock.size {
      cards.count_of(some(color)) == colors[..place].count_of(color)
    }

    cards[seat] = colors[place]
  }

  cards
}

// Returns the indexes of the usable seats, in turn.
fn queue_of(requests: [Request]) -> List<Size> {
  claim result.all_distinct(seat => seat)
  claim every seat in result { seat < requests.size and requests[seat].is_usable }
  claim every seat, request in requests {
    if request.is_usable { result.has(seat) }
  }

  var queue = List<Size>()
  for seat, request in requests {
    if request.is_usable { queue.push(seat) }
  }

  queue.sort_by_int(seat => requests[seat].turn)
  queue
}

// The smallest loss in the lettering costs more than the worst possible background. So the
// lettering comes out as if it had the stock to itself, and only its ties are settled to suit the
// background.
fn costs_of(wish: Wish, seat_count: Size) -> List<Cost> {
  weight = if wish.is_lettering { seat_count * (1 << 16) } else { 1 }
  wish.mismatches.map(mismatch => weight * Int(mismatch))
}
