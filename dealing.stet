// Decides which seat gets which color: lettering first, then background, and none where it's
// blocked.

import ./design { Wish }
import ./sharing { Cost }

// Where seats have an equal claim to a scarce color, the ones with the lower `turn` get it.
pub data Request { is_usable: Bool, wish: Wish, turn: Int }

// Returns each seat's color, as an index into `stock`.
pub fn deal(requests: [Request], stock: [Size]) -> List<Size?> {
  require requests.all(request => request.wish.mismatches.size == stock.size)
  require stock.sum() >= requests.count(request => request.is_usable)

  queue = queue_of(requests)
  colors = sharing.share(queue.map(seat => costs_of(requests[seat].wish, queue.size)), stock)
  var cards = List<Size?>.filled(requests.size, none)
  for place, seat in queue { cards[seat] = colors[place] }
  cards
}

// Returns the indexes of the usable seats, in turn.
fn queue_of(requests: [Request]) -> List<Size> {
  var queue = List<Size>()
  for seat, request in requests {
    if request.is_usable { queue.push(seat) }
  }

  queue.sort_by_int(seat => requests[seat].turn)
  queue
}

// The smallest loss in the lettering costs more than the worst possible background. So the
// lettering comes out as if it had the stock to itself, and only its ties are settled to suit the
// background.
fn costs_of(wish: Wish, seat_count: Size) -> List<Cost> {
  weight = if wish.is_lettering { seat_count * (1 << 16) } else { 1 }
  wish.mismatches.map(mismatch => weight * Int(mismatch))
}
