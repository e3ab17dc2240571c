// Why the cheapest colors for the queue are the best cards for the stand.
part of dealing

spec fn in_queue(cards: [Size?], queue: [Size]) -> [Size] {
  queue.map(seat => if cards.get(seat) is some(some(color)) { color } else { 0 })
}

spec fn is_queue_for(queue: [Size], requests: [Request]) -> Bool {
  queue.all_distinct(seat => seat)
    and (every seat in queue { seat < requests.size and requests[seat].is_usable })
    and (every seat, request in requests { not request.is_usable or queue.has(seat) })
}

proof fn sum_over_queue(queue: [Size], seat_count: Int, f: fn(Int) -> Int) {
  require queue.all_distinct(seat => seat), every seat in queue { seat < seat_count }
  claim range_list(0, seat_count)
      .sum(seat => if queue.any(each => each == seat) { f(seat) } else { 0 })
    == queue.sum(seat => f(seat))

  if queue.last() is some(last) {
    before = queue[..queue.size - 1]
    sum_over_queue(before, seat_count, f)
    sum_differs_at(
      range_list(0, seat_count),
      last,
      seat => if queue.any(each => each == seat) { f(seat) } else { 0 },
      seat => if before.any(each => each == seat) { f(seat) } else { 0 },
    )
  }
}

proof fn counts_agree(
  requests: [Request],
  stock: [Size],
  queue: [Size],
  cards: [Size?],
  color: Size,
) {
  require is_queue_for(queue, requests), is_allowed(requests, stock, cards)
  claim in_queue(cards, queue).count_of(color) == cards.count_of(some(color))

  sum_over_queue(queue, cards.size, seat => Int(cards.get(seat) == some(some(color))))
  prove every n in 0..=cards.size {
    cards[..n].count_of(some(color))
      == range_list(0, n).sum(seat => Int(cards.get(seat) == some(some(color))))
  }

  prove every n in 0..=queue.size {
    in_queue(cards, queue)[..n].count_of(color)
      == queue[..n].sum(seat => Int(cards.get(seat) == some(some(color))))
  }
}

proof fn totals_agree(
  requests: [Request],
  stock: [Size],
  queue: [Size],
  cards: [Size?],
  group: Group,
) {
  require is_queue_for(queue, requests), is_allowed(requests, stock, cards)
  claim total_penalty(requests, cards, group)
    == queue.sum(seat => penalty_at(requests, cards, seat, group))
  claim 0 <= total_penalty(requests, cards, group) <= 1_000_000 * queue.size

  sum_over_queue(queue, cards.size, seat => penalty_at(requests, cards, seat, group))
}

proof fn cost_is_weighted(requests: [Request], queue: [Size], bids: [Bid], cards: [Size?], n: Int) {
  require are_bids_of(bids, requests, queue), 0 <= n <= queue.size, cards.size == requests.size
  require every seat in queue {
    cards[seat] is some(color) and color < requests[seat].wish.mismatches.size
  }

  claim sharing.total_cost(bids, in_queue(cards, queue)[..n])
    == costs.weighted(
      Rank.clear_lettering,
      queue[..n].sum(seat => penalty_at(requests, cards, seat, :clear_lettering)),
    )
      + costs.weighted(
        Rank.hard_lettering,
        queue[..n].sum(seat => penalty_at(requests, cards, seat, :hard_lettering)),
      )
      + costs.weighted(
        Rank.clear_background,
        queue[..n].sum(seat => penalty_at(requests, cards, seat, :clear_background)),
      )
      + costs.weighted(
        Rank.hard_background,
        queue[..n].sum(seat => penalty_at(requests, cards, seat, :hard_background)),
      )

  if n > 0 { cost_is_weighted(requests, queue, bids, cards, n - 1) }
}

// Any allowed cards are a way to serve the queue, at a cost that puts the groups in order.
proof fn as_queue(requests: [Request], stock: [Size], queue: [Size], bids: [Bid], cards: [Size?]) {
  require is_queue_for(queue, requests),
    are_bids_of(bids, requests, queue),
    is_allowed(requests, stock, cards)
  require every request in requests { request.wish.mismatches.size == stock.size }
  claim sharing.fits(in_queue(cards, queue), queue.size, stock)
  claim sharing.total_cost(bids, in_queue(cards, queue))
    == costs.weighted(Rank.clear_lettering, total_penalty(requests, cards, :clear_lettering))
      + costs.weighted(Rank.hard_lettering, total_penalty(requests, cards, :hard_lettering))
      + costs.weighted(Rank.clear_background, total_penalty(requests, cards, :clear_background))
      + costs.weighted(Rank.hard_background, total_penalty(requests, cards, :hard_background))
  claim every group: Group {
    0 <= total_penalty(requests, cards, group) <= 1_000_000 * queue.size
  }

  prove every color in 0..stock.size {
    in_queue(cards, queue).count_of(color) == cards.count_of(some(color))
  } by {
    counts_agree(requests, stock, queue, cards, color)
  }

  totals_agree(requests, stock, queue, cards, :clear_lettering)
  totals_agree(requests, stock, queue, cards, :hard_lettering)
  totals_agree(requests, stock, queue, cards, :clear_background)
  totals_agree(requests, stock, queue, cards, :hard_background)
  cost_is_weighted(requests, queue, bids, cards, queue.size)
}

proof fn cheapest_is_best(
  requests: [Request],
  stock: [Size],
  queue: [Size],
  bids: [Bid],
  cards: [Size?],
  other: [Size?],
) {
  require is_queue_for(queue, requests), are_bids_of(bids, requests, queue)
  require is_allowed(requests, stock, cards), is_allowed(requests, stock, other)
  require every request in requests { request.wish.mismatches.size == stock.size }
  require if sharing.fits(in_queue(other, queue), queue.size, stock) {
    sharing.total_cost(bids, in_queue(cards, queue))
      <= sharing.total_cost(bids, in_queue(other, queue))
  }

  claim is_as_good(requests, cards, other)

  as_queue(requests, stock, queue, bids, cards)
  as_queue(requests, stock, queue, bids, other)
}
