// What the search keeps true, and why no other way to share the cards costs less.
part of sharing

// At these prices, a seat with this bid would choose `color`.
spec fn is_content(bid: Bid, prices: [Cost], color: Int) -> Bool {
  0 <= color < prices.size == bid.losses.size and every other, price in prices {
    bid.cost_of(color) + prices[color].value() <= bid.cost_of(other) + price.value()
  }
}

spec fn all_content(held: Holdings, prices: [Cost]) -> Bool {
  prices.size == held.color_count
    and every seat, color in held.cards { is_content(held.bids[seat], prices, color) }
}

// The seat is the next one to be served, or holds a color whose chain is final.
spec fn is_reached(held: Holdings, chains: [Chain], seat: Int) -> Bool {
  chains.size == held.color_count
    and 0 <= seat < held.bids.size
    and (seat == held.cards.size or (seat < held.cards.size and chains[held.cards[seat]].is_final))
}

// What a chain costs if it reaches `seat` and has it take `color`.
spec fn cost_through(
  held: Holdings,
  prices: [Cost],
  chains: [Chain],
  seat: Int,
  color: Int,
) -> Int {
  require is_reached(held, chains, seat), prices.size == chains.size, 0 <= color < chains.size

  cost = held.bids[seat].cost_of(color) + prices[color].value()
  from = held.cards.get(seat) else return cost
  chains[from].cost.value() + cost - held.bids[seat].cost_of(from) - prices[from].value()
}

// Each chain costs what it says, and the final ones are the cheapest.
spec fn are_sound(held: Holdings, prices: [Cost], chains: [Chain]) -> Bool {
  chains.size == prices.size and every color, chain in chains {
    is_reached(held, chains, chain.seat)
      and chain.cost.value() == cost_through(held, prices, chains, chain.seat, color)
      and (chain.is_final or every other in chains {
        not other.is_final or other.cost.value() <= chain.cost.value()
      })
  }
}

// No seat that the search has reached offers a cheaper chain.
spec fn are_cheapest(held: Holdings, prices: [Cost], chains: [Chain]) -> Bool {
  chains.size == prices.size and every seat in 0..=held.cards.size {
    every color, chain in chains {
      if is_reached(held, chains, seat) {
        chain.cost.value() <= cost_through(held, prices, chains, seat, color)
      }
    }
  }
}

spec fn is_nearest(chains: [Chain], color: Int) -> Bool {
  0 <= color < chains.size and every chain in chains {
    if chain.is_final {
      chain.cost.value() <= chains[color].cost.value()
    } else {
      chains[color].cost.value() <= chain.cost.value()
    }
  }
}

// Each seat on the way to `spare` would be content with the color that it's to take.
spec fn can_pass(held: Holdings, prices: [Cost], chains: [Chain], spare: Int) -> Bool {
  0 <= spare < chains.size and every color, chain in chains {
    if chain.is_final or color == spare {
      chain.seat < held.bids.size
        and is_content(held.bids[chain.seat], prices, color)
        and if held.cards.get(chain.seat) is some(from) {
          from < chains.size and (chains[from].is_final or from == spare)
        }
    }
  }
}

spec fn price_paid(prices: [Cost], cards: [Size]) -> Int {
  cards.sum(color => prices.get(color)?.value() else 0)
}

spec fn price_by_color(prices: [Cost], cards: [Size]) -> Int {
  range_list(0, prices.size).sum(color => prices[color].value() * cards.count_of(color))
}

proof fn prices_add_up(prices: [Cost], cards: [Size]) {
  require every color in cards { color < prices.size }
  claim price_paid(prices, cards) == price_by_color(prices, cards)

  if cards.last() is some(last) {
    before = cards[..cards.size - 1]
    prices_add_up(prices, before)

    sum_differs_at(
      range_list(0, prices.size),
      last,
      color => prices[color].value() * cards.count_of(color),
      color => prices[color].value() * before.count_of(color),
    )
  }
}

// With prices added, each seat already has its cheapest color. And no other way can pay more in
// prices, since every card that has one is in use.
proof fn none_is_cheaper(bids: [Bid], stock: [Size], prices: [Cost], cards: [Size], other: [Size]) {
  require prices.size == stock.size, fits(cards, bids.size, stock), fits(other, bids.size, stock)
  require every seat, color in cards { is_content(bids[seat], prices, color) }
  require every color, price in prices {
    price.value() == 0 or (price.value() > 0 and cards.count_of(color) == stock[color])
  }

  claim total_cost(bids, cards) <= total_cost(bids, other)

  prove every n in 0..=bids.size {
    total_cost(bids, cards[..n]) + price_paid(prices, cards[..n])
      <= total_cost(bids, other[..n]) + price_paid(prices, other[..n])
  }

  prices_add_up(prices, cards)
  prices_add_up(prices, other)
  prove price_by_color(prices, other) <= price_by_color(prices, cards)
}
