// Keeps track of which color each seat holds, and which seat could most cheaply give each one up.

import ./costs { Bid, Change }

// A seat could change its color for another, at this extra cost.
pub data Offer { seat: Size, extra: Change }

// The heaps lie far apart in memory, and the search mostly reads just their tops. So each has a
// copy of its top close at hand.
type Pile { heap: Heap<Offer> = Heap(), top: Offer? = none }
  claim @top == @heap.items().first()

pub type Holdings {
  // There's a bid for each seat.
  pub readonly bids: [Bid],
  pub readonly color_count: Size,
  // The color of each seat that has been served.
  pub readonly cards: List<Size>,
  // `offers[from][to]` has an offer from every seat that holds `from`, and stale ones from seats
  // that used to.
  offers: List<List<Pile>>,
}
  claim @cards.size <= @bids.size and every bid in @bids { bid.losses.size == @color_count }
  claim every color in @cards { color < @color_count }
  claim @offers.size == @color_count and every piles in @offers { piles.size == @color_count }
  claim every from, piles in @offers {
    every to, pile in piles { is_sound(pile.heap.items(), @bids, @cards.size, from, to) }
  }
  claim every seat, from in @cards {
    every pile in @offers[from] { has_seat(pile.heap.items(), seat) }
  }

spec fn is_sound(offers: [Offer], bids: [Bid], served: Int, from: Int, to: Int) -> Bool {
  is_heap(offers, is_better) and every offer in offers {
    offer.seat < served <= bids.size
      and 0 <= from < bids[offer.seat].losses.size
      and 0 <= to < bids[offer.seat].losses.size
      and offer.extra.value() == bids[offer.seat].cost_of(to) - bids[offer.seat].cost_of(from)
  }
}

spec fn has_seat(offers: [Offer], seat: Int) -> Bool {
  any offer in offers { offer.seat == seat }
}

// The two differ only in their stale offers.
pub spec fn Holdings.is_like(self, other: Holdings) -> Bool {
  identical(@bids, other.bids)
    and @color_count == other.color_count
    and identical(@cards, other.cards)
}

// Between seats that tie, the later one gives up its color.
fn is_better(a: Offer, b: Offer) -> Bool {
  a.extra < b.extra or (a.extra == b.extra and a.seat > b.seat)
}

pub fn Holdings.new(bids: [Bid], color_count: Size) -> Holdings {
  require bids.all(bid => bid.losses.size == color_count)
  claim result.bids == bids and result.color_count == color_count and result.cards.is_empty()

  offers = List.filled(color_count, List.filled(color_count, Pile {}))
  Holdings { bids, color_count, cards: [], offers }
}

// Gives a color to the next seat, or changes the color of one that has been served.
pub fn Holdings.give(edit self, seat: Size, color: Size) {
  require seat <= @cards.size, seat < @bids.size, color < @color_count
  claim identical(@bids, old @bids) and @color_count == old @color_count
  claim @cards
    == if seat == old @cards.size {
      old @cards + [color]
    } else {
      (old @cards).with_item_at(seat, color)
    }

  if seat == @cards.size { @cards.push(color) } else { @cards[seat] = color }
  for to in 0..@color_count {
    invariant every holder, from in @cards {
      every other, pile in @offers[from] {
        (holder == seat and other >= to) or has_seat(pile.heap.items(), holder)
      }
    }

    add_offer(edit @offers[color][to], Offer { seat, extra: @bids[seat].change(color, to) })
  }
}

fn add_offer(edit pile: Pile, offer: Offer) {
  claim if is_heap((old pile).heap.items(), is_better) { is_heap(pile.heap.items(), is_better) }
  claim every each in pile.heap.items() { each == offer or (old pile).heap.items().has(each) }
  claim every each in (old pile).heap.items() { has_seat(pile.heap.items(), each.seat) }
  claim has_seat(pile.heap.items(), offer.seat)

  pile.heap.push(offer, is_better)
  pile.top = pile.heap.peek()
}

// Returns the cheapest offer to change `from` for `to`, or none if no seat holds `from`.
pub fn Holdings.best_offer(edit self, from: Size, to: Size) -> Offer? {
  require from < @color_count, to < @color_count
  claim @is_like(old self)
  claim if result is some(best) {
    best.seat < @cards.size
      and @cards[best.seat] == from
      and best.extra.value() == @bids[best.seat].cost_of(to) - @bids[best.seat].cost_of(from)
  }

  claim every seat, color in @cards {
    if color == from {
      result is some(best)
        and best.extra.value() <= @bids[seat].cost_of(to) - @bids[seat].cost_of(from)
    }
  }

  first_live_offer(edit @offers[from][to], @cards, from)
}

// Drops stale offers from the top of the heap, and returns the one that's left there.
fn first_live_offer(edit pile: Pile, cards: [Size], from: Size) -> Offer? {
  proved require is_heap(pile.heap.items(), is_better)
  claim is_heap(pile.heap.items(), is_better)
  claim every offer in pile.heap.items() { (old pile).heap.items().has(offer) }
  claim every seat, color in cards {
    if color == from and has_seat((old pile).heap.items(), seat) {
      has_seat(pile.heap.items(), seat)
    }
  }

  claim if result is some(best) {
    pile.heap.items().has(best) and best.seat < cards.size and cards[best.seat] == from
  }

  claim every offer in pile.heap.items() {
    result is some(best) and best.extra.value() <= offer.extra.value()
  }

  while pile.top is some(offer) {
    if cards[offer.seat] == from { return offer }
    pile.heap.pop(is_better)
    pile.top = pile.heap.peek()
  }

  none
}
