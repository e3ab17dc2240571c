// Shares a limited stock of colors among seats, at the least total cost.
//
// This is a transportation problem, solved by shortest augmenting paths. Seats are served one at a
// time. If a seat's best color has run out, it may take it from another seat, which moves to
// another color, and so on until one takes a card from the box. There are many seats and few
// colors, so the search for the cheapest such chain runs over the colors alone.

import ./holdings { Cost, Holdings }

// Returns a color for each seat. Giving a color to a seat costs `costs[seat][color]`. Between seats
// that tie, the earlier one gets the cheaper color.
pub fn share(costs: [List<Cost>], stock: [Size]) -> List<Size> {
  require costs.all(row => row.size == stock.size), stock.sum() >= costs.size
  claim result.size == costs.size
  claim every color in result { color < stock.size }
  claim every color, count in stock { result.count_of(color) <= count }

  var held = Holdings.new(costs, stock.size)
  var left = copy stock  // How many cards of each color are still in the box.

  // A color's price rises from 0 once it has run out, so that every seat holds the color whose cost
  // plus price is lowest. That's what keeps each step of the search from being negative.
  var prices = List<Cost>.filled(stock.size, 0)

  for seat in 0..costs.size {
    invariant identical(held.costs, costs)
      and held.color_count == stock.size
      and held.cards.size == seat
    invariant left.size == stock.size and prices.size == stock.size
    invariant every color, count in stock { held.cards.count_of(color) + left[color] == count }

    (chains, spare) = find_chains(edit held, left, prices)
    prices = raised(prices, chains, spare)
    left[spare] -= 1
    pass_cards(edit held, chains, spare)
  }

  held.cards
}

// The cheapest known chain that ends with `seat` taking some color.
type Chain { seat: Size, cost: Int, is_final: Bool = false }

// Runs Dijkstra's search from the next seat, until it reaches a color that's still in the box.
// Returns a chain for each color, and the color that it reached.
fn find_chains(edit held: Holdings, left: [Size], prices: [Cost]) -> (List<Chain>, Size) {
  claim held.is_like(old held)

  newcomer = held.cards.size
  var chains = List.filled_by(prices.size, color => {
    Chain { seat: newcomer, cost: held.costs[newcomer][color] + prices[color] }
  })

  loop {
    invariant held.is_like(old held)

    from = chains.find_min_by(chain => (chain.is_final, chain.cost)) else panic("there's a color")
    if left[from] > 0 { return (chains, from) }

    chains[from].is_final = true
    for to in 0..chains.size {
      invariant held.is_like(old held)

      if chains[to].is_final { continue }
      offer = held.best_offer(from, to) else continue  // The club has no cards of that color.
      cost = chains[from].cost + offer.extra + prices[to] - prices[from]
      if cost < chains[to].cost { chains[to] = Chain { seat: offer.seat, cost } }
    }
  }
}

// Raises the price of each color that the search passed, until it's no better than the spare one.
fn raised(prices: [Cost], chains: [Chain], spare: Size) -> List<Cost> {
  List.filled_by(prices.size, color => {
    prices[color] + if chains[color].is_final { chains[spare].cost - chains[color].cost } else { 0 }
  })
}

// Serves the next seat. Going back along the chain, each seat takes the card that has come free.
fn pass_cards(edit held: Holdings, chains: [Chain], spare: Size) {
  claim identical(held.costs, old held.costs) and held.color_count == old held.color_count
  claim held.cards.size == old held.cards.size + 1
  claim every color in 0..held.color_count {
    held.cards.count_of(color) == (old held.cards).count_of(color) + Int(color == spare)
  }

  newcomer = held.cards.size
  var free = spare
  while chains[free].seat != newcomer {
    invariant identical(held.costs, old held.costs) and held.color_count == old held.color_count
    invariant held.cards.size == newcomer
    invariant every color in 0..held.color_count {
      held.cards.count_of(color) + Int(color == free)
        == (old held.cards).count_of(color) + Int(color == spare)
    }

    seat = chains[free].seat
    given_up = held.cards[seat]
    held.give(seat, free)
    free = given_up
  }

  held.give(newcomer, free)
}
