// Why no other way to share the cards costs less. With prices added, each seat already has its
// cheapest color. And no other way can pay more in prices, since every card that has one is in use.
part of sharing

spec fn price_paid(prices: [Cost], cards: [Size]) -> Int {
  cards.sum(color => prices.get(color) else 0)
}

spec fn price_by_color(prices: [Cost], cards: [Size]) -> Int {
  range_list(0, prices.size).sum(color => prices[color] * cards.count_of(color))
}

proof fn prices_add_up(prices: [Cost], cards: [Size]) {
  require every color in cards { color < prices.size }
  claim price_paid(prices, cards) == price_by_color(prices, cards)

  if cards.last() is some(last) {
    before = cards[..cards.size - 1]
    prices_add_up(prices, before)

    sum_differs_at(
      range_list(0, prices.size),
      last,
      color => prices[color] * cards.count_of(color),
      color => prices[color] * before.count_of(color),
    )
  }
}

proof fn none_is_cheaper(
  costs: [List<Cost>],
  stock: [Size],
  prices: [Cost],
  cards: [Size],
  other: [Size],
) {
  require prices.size == stock.size, fits(cards, costs.size, stock), fits(other, costs.size, stock)
  require every seat, color in cards { is_content(costs[seat], prices, color) }
  require every color, price in prices { price == 0 or cards.count_of(color) == stock[color] }
  claim total_cost(costs, cards) <= total_cost(costs, other)

  prove every n in 0..=costs.size {
    total_cost(costs, cards[..n]) + price_paid(prices, cards[..n])
      <= total_cost(costs, other[..n]) + price_paid(prices, other[..n])
  }

  prices_add_up(prices, cards)
  prices_add_up(prices, other)
  prove price_by_color(prices, other) <= price_by_color(prices, cards)
}
