// Shares a limited stock of colors among seats, at the least total cost.
//
// This is a transportation problem, solved by shortest augmenting paths. Seats are served one at a
// time. If a seat's best color has run out, it may take it from another seat, which moves to
// another color, and so on until one takes a card from the box. There are many seats and few
// colors, so the search for the cheapest such chain runs over the colors alone.

part proofs/sharing

import ./costs { Bid, Cost }
import ./holdings { Holdings }

// Returns a color for each seat, given its bid. Between seats that tie, the earlier one gets the
// cheaper color.
pub fn share(bids: [Bid], stock: [Size]) -> List<Size> {
  require bids.all(bid => bid.losses.size == stock.size), stock.sum() >= bids.size
  claim fits(result, bids.size, stock)
  claim every other: List<Size> {
    if fits(other, bids.size, stock) { total_cost(bids, result) <= total_cost(bids, other) }
  }

  // No seat would do better with a card that's left in the box, and no two would by swapping.
  claim every seat, bid in bids {
    every color, count in stock {
      result.count_of(color) == count or bid.losses[result[seat]] <= bid.losses[color]
    }
  }

  claim every a, first in result {
    every b, second in result {
      bids[a].cost_of(first) + bids[b].cost_of(second)
        <= bids[a].cost_of(second) + bids[b].cost_of(first)
    }
  }

  var held = Holdings.new(bids, stock.size)
  var left = copy stock  // How many cards of each color are still in the box.

  // A color's price rises from 0 once it has run out, so that every seat holds the color whose cost
  // plus price is lowest. That's what keeps each step of the search from being negative.
  var prices = List<Cost>.filled(stock.size, Cost {})

  for seat in 0..bids.size {
    invariant identical(held.bids, bids)
      and held.color_count == stock.size
      and held.cards.size == seat
    invariant every color, count in stock { held.cards.count_of(color) + left[color] == count }

    // These two facts are what make the result the cheapest.
    invariant all_content(held, prices) and every color, price in prices {
      price.value() == 0 or (price.value() > 0 and left[color] == 0)
    }

    (chains, spare) = find_chains(edit held, left, prices)
    prices = raised(held, prices, chains, spare)
    left[spare] -= 1
    pass_cards(edit held, prices, chains, spare)
  }

  prove every other: List<Size> {
    if fits(other, bids.size, stock) { total_cost(bids, held.cards) <= total_cost(bids, other) }
  } by {
    none_is_cheaper(bids, stock, prices, held.cards, other)
  }

  held.cards
}

// There's a card for each seat, and all of them can come from the stock.
pub spec fn fits(cards: [Size], seat_count: Int, stock: [Size]) -> Bool {
  cards.size == seat_count
    and (every color in cards { color < stock.size })
    and (every color, count in stock { cards.count_of(color) <= count })
}

pub spec fn total_cost(bids: [Bid], cards: [Size]) -> Int {
  last = cards.last() else return 0
  total_cost(bids, cards[..cards.size - 1]) + (bids.get(cards.size - 1)?.cost_of(last) else 0)
}

// The cheapest known chain that ends with `seat` taking some color.
type Chain { seat: Size, cost: Cost, is_final: Bool = false }

// Runs Dijkstra's search from the next seat, until it reaches a color that's still in the box.
// Returns a chain for each color, and the color that it reached.
fn find_chains(edit held: Holdings, left: [Size], prices: [Cost]) -> (List<Chain>, Size) {
  proved require all_content(held, prices),
    left.size == prices.size,
    held.cards.size < held.bids.size
  claim held.is_like(old held)
  claim are_sound(held, prices, result.0)
    and are_cheapest(held, prices, result.0)
    and is_nearest(result.0, result.1)
  claim every color, chain in result.0 { not chain.is_final or left[color] == 0 }

  newcomer = held.cards.size
  var chains = List.filled_by(prices.size, color => {
    own = Cost.at_rank(held.bids[newcomer].rank, held.bids[newcomer].losses[color])
    Chain { seat: newcomer, cost: own.plus(prices[color]) }
  })

  loop {
    // Dijkstra's invariant.
    invariant are_sound(old held, prices, chains) and are_cheapest(old held, prices, chains)

    from = nearest(chains)
    if left[from] > 0 { return (chains, from) }

    chains[from].is_final = true
    so_far = chains[from].cost.minus(prices[from])
    for to in 0..chains.size {
      invariant so_far.value() == chains[from].cost.value() - prices[from].value()
      invariant are_sound(old held, prices, chains)
        and is_nearest(chains, from)
        and chains[from].is_final
      invariant every seat in 0..=newcomer {
        every color, chain in chains {
          if is_reached(old held, chains, seat)
              and (color < to or chain.is_final or (old held).cards.get(seat) != some(from)) {
            chain.cost.value() <= cost_through(old held, prices, chains, seat, color)
          }
        }
      }

      if chains[to].is_final { continue }
      offer = held.best_offer(from, to) else continue  // The club has no cards of that color.
      cost = so_far.plus(offer.extra.cost()).plus(prices[to])
      if cost.is_under(chains[to].cost) { chains[to] = Chain { seat: offer.seat, cost } }
    }
  }
}

// Returns the color whose chain is the cheapest of those that aren't final.
fn nearest(chains: [Chain]) -> Size {
  claim result < chains.size and not chains[result].is_final
  claim every chain in chains {
    chain.is_final or chains[result].cost.value() <= chain.cost.value()
  }

  var best: Size? = none
  for color, chain in chains {
    invariant every seen in chains[..color] {
      seen.is_final or (best is some(other) and chains[other].cost.value() <= seen.cost.value())
    }

    if not chain.is_final and (best is not some(other) or chain.cost.is_under(chains[other].cost)) {
      best = color
    }
  }

  best else panic("there's a card for every seat, so some color is still in the box")
}

// Raises the price of each color that the search passed, until it's no better than the spare one.
fn raised(held: Holdings, prices: [Cost], chains: [Chain], spare: Size) -> List<Cost> {
  proved require all_content(held, prices),
    are_sound(held, prices, chains),
    are_cheapest(held, prices, chains),
    is_nearest(chains, spare)
  claim all_content(held, result) and can_pass(held, result, chains, spare)
  claim every color, chain in chains { chain.is_final or result[color] == prices[color] }
  claim every color, price in prices { result[color].value() >= price.value() }

  List.filled_by(prices.size, color => {
    if not chains[color].is_final { return prices[color] }
    prices[color].plus(chains[spare].cost.minus(chains[color].cost))
  })
}

// Serves the next seat. Going back along the chain, each seat takes the card that has come free.
fn pass_cards(edit held: Holdings, prices: [Cost], chains: [Chain], spare: Size) {
  proved require all_content(held, prices), can_pass(held, prices, chains, spare)
  claim all_content(held, prices)
  claim identical(held.bids, old held.bids) and held.color_count == old held.color_count
  claim held.cards.size == old held.cards.size + 1
  claim every color in 0..held.color_count {
    held.cards.count_of(color) == (old held.cards).count_of(color) + Int(color == spare)
  }

  newcomer = held.cards.size
  var free = spare
  while chains[free].seat != newcomer {
    invariant all_content(held, prices) and can_pass(held, prices, chains, spare)
    invariant free < chains.size and (chains[free].is_final or free == spare)
    invariant every color in 0..held.color_count {
      held.cards.count_of(color) + Int(color == free)
        == (old held.cards).count_of(color) + Int(color == spare)
    }

    seat = chains[free].seat
    given_up = held.cards[seat]
    held.give(seat, free)
    free = given_up
  }

  held.give(newcomer, free)
}
