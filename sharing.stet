// Shares a limited stock of colors among seats, at the least total cost.
//
// This is a transportation problem, solved by shortest augmenting paths. Seats are served one at a
// time. If a seat's best color has run out, it may take it from another seat, which moves to
// another color, and so on until one takes a card from the box. There are many seats and few
// colors, so the search for the cheapest such chain runs over the colors alone.

part proofs/sharing

import ./holdings { Cost, Holdings }

// Returns a color for each seat. Giving a color to a seat costs `costs[seat][color]`. Between seats
// that tie, the earlier one gets the cheaper color.
pub fn share(costs: [List<Cost>], stock: [Size]) -> List<Size> {
  require costs.all(row => row.size == stock.size), stock.sum() >= costs.size
  claim fits(result, costs.size, stock)
  claim every other: List<Size> {
    if fits(other, costs.size, stock) { total_cost(costs, result) <= total_cost(costs, other) }
  }

  // No seat would do better with a card that's left in the box, and no two would by swapping.
  claim every seat, row in costs {
    every color, count in stock {
      result.count_of(color) == count or row[result[seat]] <= row[color]
    }
  }

  claim every a, first in result {
    every b, second in result {
      costs[a][first] + costs[b][second] <= costs[a][second] + costs[b][first]
    }
  }

  var held = Holdings.new(costs, stock.size)
  var left = copy stock  // How many cards of each color are still in the box.

  // A color's price rises from 0 once it has run out, so that every seat holds the color whose cost
  // plus price is lowest. That's what keeps each step of the search from being negative.
  var prices = List<Cost>.filled(stock.size, 0)

  for seat in 0..costs.size {
    invariant identical(held.costs, costs)
      and held.color_count == stock.size
      and held.cards.size == seat
    invariant every color, count in stock { held.cards.count_of(color) + left[color] == count }

    // These two facts are what make the result the cheapest.
    invariant all_content(held, prices)
      and every color, price in prices { price == 0 or left[color] == 0 }

    (chains, spare) = find_chains(edit held, left, prices)
    prices = raised(held, prices, chains, spare)
    left[spare] -= 1
    pass_cards(edit held, prices, chains, spare)
  }

  prove every other: List<Size> {
    if fits(other, costs.size, stock) { total_cost(costs, held.cards) <= total_cost(costs, other) }
  } by {
    none_is_cheaper(costs, stock, prices, held.cards, other)
  }

  held.cards
}

// There's a card for each seat, and all of them can come from the stock.
pub spec fn fits(cards: [Size], seat_count: Int, stock: [Size]) -> Bool {
  cards.size == seat_count
    and (every color in cards { color < stock.size })
    and (every color, count in stock { cards.count_of(color) <= count })
}

pub spec fn total_cost(costs: [List<Cost>], cards: [Size]) -> Int {
  last = cards.last() else return 0
  total_cost(costs, cards[..cards.size - 1]) + (costs.get(cards.size - 1)?.get(last) else 0)
}

// The cheapest known chain that ends with `seat` taking some color.
type Chain { seat: Size, cost: Int, is_final: Bool = false }

// Runs Dijkstra's search from the next seat, until it reaches a color that's still in the box.
// Returns a chain for each color, and the color that it reached.
fn find_chains(edit held: Holdings, left: [Size], prices: [Cost]) -> (List<Chain>, Size) {
  proved require all_content(held, prices),
    left.size == prices.size,
    held.cards.size < held.costs.size
  claim held.is_like(old held)
  claim are_sound(held, prices, result.0)
    and are_cheapest(held, prices, result.0)
    and is_nearest(result.0, result.1)
  claim every color, chain in result.0 { not chain.is_final or left[color] == 0 }

  newcomer = held.cards.size
  var chains = List.filled_by(prices.size, color => {
    Chain { seat: newcomer, cost: held.costs[newcomer][color] + prices[color] }
  })

  loop {
    // Dijkstra's invariant.
    invariant are_sound(old held, prices, chains) and are_cheapest(old held, prices, chains)
    invariant every color, chain in chains { not chain.is_final or left[color] == 0 }

    from = nearest(chains)
    if left[from] > 0 { return (chains, from) }

    chains[from].is_final = true
    for to in 0..chains.size {
      invariant held.is_like(old held)
      invariant are_sound(old held, prices, chains)
        and is_nearest(chains, from)
        and chains[from].is_final
      invariant every seat in 0..=newcomer {
        every color, chain in chains {
          if is_reached(old held, chains, seat)
              and (color < to or chain.is_final or (old held).cards.get(seat) != some(from)) {
            chain.cost <= cost_through(old held, prices, chains, seat, color)
          }
        }
      }

      if chains[to].is_final { continue }
      offer = held.best_offer(from, to) else continue  // The club has no cards of that color.
      cost = chains[from].cost + offer.extra + prices[to] - prices[from]
      if cost < chains[to].cost { chains[to] = Chain { seat: offer.seat, cost } }
    }
  }
}

// Returns the color whose chain is the cheapest of those that aren't final.
fn nearest(chains: [Chain]) -> Size {
  claim result < chains.size and not chains[result].is_final
  claim every chain in chains { chain.is_final or chains[result].cost <= chain.cost }

  var best: Size? = none
  for color, chain in chains {
    invariant every seen in chains[..color] {
      seen.is_final or (best is some(other) and chains[other].cost <= seen.cost)
    }

    if not chain.is_final and (best is not some(other) or chain.cost < chains[other].cost) {
      best = color
    }
  }

  best else panic("there's a card for every seat, so some color is still in the box")
}

// Raises the price of each color that the search passed, until it's no better than the spare one.
fn raised(held: Holdings, prices: [Cost], chains: [Chain], spare: Size) -> List<Cost> {
  proved require all_content(held, prices),
    are_sound(held, prices, chains),
    are_cheapest(held, prices, chains),
    is_nearest(chains, spare)
  claim all_content(held, result) and can_pass(held, result, chains, spare)
  claim every color, chain in chains { chain.is_final or result[color] == prices[color] }

  List.filled_by(prices.size, color => {
    prices[color] + if chains[color].is_final { chains[spare].cost - chains[color].cost } else { 0 }
  })
}

// Serves the next seat. Going back along the chain, each seat takes the card that has come free.
fn pass_cards(edit held: Holdings, prices: [Cost], chains: [Chain], spare: Size) {
  proved require all_content(held, prices), can_pass(held, prices, chains, spare)
  claim all_content(held, prices)
  claim identical(held.costs, old held.costs) and held.color_count == old held.color_count
  claim held.cards.size == old held.cards.size + 1
  claim every color in 0..held.color_count {
    held.cards.count_of(color) == (old held.cards).count_of(color) + Int(color == spare)
  }

  newcomer = held.cards.size
  var free = spare
  while chains[free].seat != newcomer {
    invariant held.cards.size == newcomer
    invariant all_content(held, prices) and can_pass(held, prices, chains, spare)
    invariant free < chains.size and (chains[free].is_final or free == spare)
    invariant every color in 0..held.color_count {
      held.cards.count_of(color) + Int(color == free)
        == (old held.cards).count_of(color) + Int(color == spare)
    }

    seat = chains[free].seat
    given_up = held.cards[seat]
    held.give(seat, free)
    free = given_up
  }

  held.give(newcomer, free)
}
