import graph
import random
import ./costs { Loss, Rank }

fn at_one_rank(losses: [List<Loss>]) -> List<Bid> {
  losses.map(row => Bid { rank: :hard_background, losses: row })
}

fn cost_of(costs: [List<Loss>], cards: [Size]) -> Int {
  var total = 0
  for seat, color in cards { total += costs[seat][color] }
  total
}

// The least total cost, by the library's general solver for flows.
fn least_cost(costs: [List<Loss>], stock: [Size]) -> i128 {
  source = costs.size + stock.size
  sink = source + 1
  var edges = List<(Int, Int)>(), capacities = List<u32>(), edge_costs = List<u32>()
  for seat, row in costs {
    edges.push((source, seat))
    capacities.push(1)
    edge_costs.push(0)
    for color, cost in row {
      edges.push((seat, costs.size + color))
      capacities.push(1)
      edge_costs.push(u32(cost))
    }
  }

  for color, count in stock {
    edges.push((costs.size + color, sink))
    capacities.push(u32(count))
    edge_costs.push(0)
  }

  network = graph.Network.from_edges(sink + 1, edges) else panic("every edge joins two nodes")
  network.min_cost_flow(source, sink, capacities, edge_costs, costs.size).cost(edge_costs)
}

test "with plenty of cards, every seat gets its cheapest color" {
  expect share(at_one_rank([[0, 5], [7, 2], [1, 3]]), [9, 9]) == [0, 1, 0]
}

test "a scarce color goes to the seat that would lose most without it" {
  expect share(at_one_rank([[0, 2], [5, 50], [0, 3]]), [1, 9]) == [1, 0, 1]
}

test "a seat can set off a chain of moves" {
  expect share(at_one_rank([[0, 1, 50], [50, 0, 1], [0, 50, 50]]), [1, 1, 1]) == [1, 2, 0]
}

test "between seats that tie, the earlier one keeps the cheaper color" {
  expect share(at_one_rank([[0, 1], [0, 1], [0, 1]]), [2, 1]) == [0, 0, 1]
  expect share(at_one_rank([[0, 1], [0, 1], [0, 9]]), [2, 1]) == [0, 1, 0]
}

test "a color that the club has none of is never given" {
  expect share(at_one_rank([[0, 4, 9], [0, 4, 5]]), [0, 1, 1]) == [1, 2]
}

test "no seats need no cards" { expect share([], []).is_empty() }

test "the total cost is the least that the stock allows" (seed: Int) {
  var rng = random.new(seed)
  color_count = 1 + rng.below(7)
  seat_count = rng.below(40)

  // A narrow range of costs makes many ties.
  cost_limit = each(3, 1000)
  costs = List.filled_by(
    seat_count,
    _ => List<Loss>.filled_by(color_count, _ => Loss(rng.below(cost_limit))),
  )
  var stock = List<Size>.filled(color_count, 0)
  for _ in 0..seat_count + each(0, 5) { stock[rng.below(1 + rng.below(color_count))] += 1 }

  cards = share(at_one_rank(costs), stock)
  expect cards.size == seat_count
  for color, count in stock { expect cards.count(card => card == color) <= count }
  expect cost_of(costs, cards) == least_cost(costs, stock)
}

test "the smallest loss outweighs the largest ones at any later rank" {
  (early, late) = each(
    (Rank.clear_lettering, Rank.hard_lettering),
    (Rank.clear_lettering, Rank.clear_background),
    (Rank.clear_lettering, Rank.hard_background),
    (Rank.hard_lettering, Rank.clear_background),
    (Rank.hard_lettering, Rank.hard_background),
    (Rank.clear_background, Rank.hard_background),
  )

  most = Loss(i32.max_value())

  bids = [
    Bid { rank: late, losses: [0, most, most] },
    Bid { rank: late, losses: [most, 0, most] },
    Bid { rank: early, losses: [0, 1, 1] },
  ]

  expect share(bids, [1, 1, 1])[2] == 0
  expect share(bids.reversed(), [1, 1, 1])[0] == 0
}

// Each is more than all the seats after it could lose in the test below.
table weight_of(rank: Rank) -> Int {
  :clear_lettering  => 125_000_000
  :hard_lettering   => 250_000
  :clear_background => 500
  :hard_background  => 1
}

test "ranks give the same cards as weights that are large enough, ties included" (seed: Int) {
  var rng = random.new(seed)
  color_count = 1 + rng.below(7)
  bids = List.filled_by(rng.below(40), _ => Bid {
    rank: Rank.all[rng.below(4)],
    losses: List.filled_by(color_count, _ => Loss(rng.below(4))),
  })

  var stock = List<Size>.filled(color_count, 0)
  for _ in 0..bids.size + each(0, 5) { stock[rng.below(1 + rng.below(color_count))] += 1 }

  weighted = bids.map(bid => bid.losses.map(loss => Loss(Int(loss) * weight_of(bid.rank))))
  cards = share(bids, stock)
  expect cards == share(at_one_rank(weighted), stock)
  expect cost_of(weighted, cards) == least_cost(weighted, stock)
}
