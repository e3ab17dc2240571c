// Shares a limited stock of colors among seats, at the least total cost.
//
// This is a transportation problem, solved by shortest augmenting paths. Seats are served one at a
// time. If a seat's best color has run out, it may take it from another seat, which moves to
// another color, and so on until one takes a card from the box. There are many seats and few
// colors, so the search for the cheapest such chain runs over the colors alone.

pub type Cost = Int where it >= 0

// Returns a color for each seat. Giving a color to a seat costs `costs[seat][color]`. Between seats
// that tie, the earlier one gets the cheaper color.
pub fn share(costs: [List<Cost>], stock: [Size]) -> List<Size> {
  require costs.all(row => row.size == stock.size), stock.sum() >= costs.size
  claim result.size == costs.size
  claim every color in result { color < stock.size }
  claim every color, count in stock { result.count_of(color) <= count }

  var market = Market.new(stock)
  for seat in 0..costs.size {
    invariant market.cards.size == seat and market.accounts_for(stock)

    market.serve_next(costs)
  }

  take market.cards
}

type Market {
  // The color of each seat that has been served.
  cards: List<Size>,
  // How many cards of each color are still in the box.
  left: List<Size>,
  // A color's price rises from 0 once it has run out, so that every seat holds the color whose cost
  // plus price is lowest. That's what keeps each step of the search from being negative.
  prices: List<Cost>,
  // `offers[from][to]` has an offer from every seat that holds `from`, and stale ones from seats
  // that used to.
  offers: List<List<Heap<Offer>>>,
}

// Every card is either held by a seat or still in the box.
spec fn Market.accounts_for(self, stock: [Size]) -> Bool {
  @left.size == stock.size
    and (every color in @cards { color < stock.size })
    and (every color, count in stock { @cards.count_of(color) + @left[color] == count })
}

// A seat could change its color for another, at this extra cost.
type Offer { seat: Size, extra: Int }

fn is_better(a: Offer, b: Offer) -> Bool {
  a.extra < b.extra or (a.extra == b.extra and a.seat > b.seat)
}

// The cheapest known chain that ends with `seat` taking some color.
type Chain { seat: Size, cost: Int, is_final: Bool = false }

fn Market.new(stock: [Size]) -> Market {
  Market {
    cards: [],
    left: stock,
    prices: List.filled(stock.size, 0),
    offers: List.filled(stock.size, List.filled(stock.size, Heap<Offer>())),
  }
}

fn Market.serve_next(edit self, costs: [List<Cost>]) {
  claim @cards.size == old @cards.size + 1 and @left.size == old @left.size
  claim if old (every color in @cards { color < @left.size }) {
    every color in @cards { color < @left.size }
  }

  claim every color in 0..@left.size {
    @cards.count_of(color) + @left[color] == (old @cards).count_of(color) + (old @left)[color]
  }

  newcomer = @cards.size
  (chains, spare) = @find_chains(costs[newcomer])
  for color, chain in chains {
    if chain.is_final { @prices[color] += chains[spare].cost - chain.cost }
  }

  // Going back along the chain, each seat takes the card that has just come free.
  @left[spare] -= 1
  var free = spare
  while chains[free].seat != newcomer {
    invariant @cards.size == newcomer
    invariant if old (every color in @cards { color < @left.size }) {
      free < @left.size and every color in @cards { color < @left.size }
    }

    invariant every color in 0..@left.size {
      @cards.count_of(color) + @left[color] + Int(color == free)
        == (old @cards).count_of(color) + (old @left)[color]
    }

    seat = chains[free].seat
    @make_offers(seat, free, costs[seat])
    free = replace(edit @cards[seat], free)
  }

  @make_offers(newcomer, free, costs[newcomer])
  @cards.push(free)
}

// Runs Dijkstra's search from the next seat, whose costs are given, until it reaches a color that's
// still in the box. Returns a chain for each color, and the color that it reached.
fn Market.find_chains(edit self, costs: [Cost]) -> (List<Chain>, Size) {
  var chains = List.filled_by(costs.size, color => {
    Chain { seat: @cards.size, cost: costs[color] + @prices[color] }
  })

  loop {
    from = chains.find_min_by(chain => (chain.is_final, chain.cost)) else panic("there's a color")
    if @left[from] > 0 { return (chains, from) }

    chains[from].is_final = true
    for to in 0..chains.size {
      if chains[to].is_final { continue }
      offer = @best_offer(from, to) else break  // The club has none of this color.
      cost = chains[from].cost + offer.extra + @prices[to] - @prices[from]
      if cost < chains[to].cost { chains[to] = Chain { seat: offer.seat, cost } }
    }
  }
}

fn Market.best_offer(edit self, from: Size, to: Size) -> Offer? {
  edit heap = @offers[from][to]
  while heap.peek() is some(offer) {
    if @cards[offer.seat] == from { return offer }
    heap.pop(is_better)
  }

  none
}

fn Market.make_offers(edit self, seat: Size, from: Size, costs: [Cost]) {
  for to, cost in costs {
    if to != from {
      @offers[from][to].push(Offer { seat, extra: cost - costs[from] }, is_better)
    }
  }
}
