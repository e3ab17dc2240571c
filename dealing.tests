import random
import ./design { Wish }

fn background(take mismatches: List<u16>, turn: Int = 0) -> Request {
  Request { is_usable: true, wish: Wish { is_lettering: false, mismatches }, turn }
}

fn lettering(take mismatches: List<u16>) -> Request {
  Request { is_usable: true, wish: Wish { is_lettering: true, mismatches }, turn: 0 }
}

test "lettering gets its color, however little it gains and however much the background loses" {
  requests = [background([0, 65_535]), lettering([0, 1])]
  expect deal(requests, [1, 1]) == [some(1), some(0)]
}

test "lettering gets its second choice before the background gets its first" {
  requests = [background([9, 0, 900]), lettering([0, 5, 6])]
  expect deal(requests, [0, 1, 1]) == [some(2), some(1)]
}

test "lettering that's as happy with either color leaves the one that the background needs" {
  expect deal([lettering([5, 5]), background([0, 9])], [1, 1]) == [some(1), some(0)]
}

test "of two seats that would lose the same, the one that would look worse keeps the color" {
  // The second seat's loss is a step smaller, as rounding could make it.
  requests = [background([0, 3_000]), background([300, 3_299])]
  expect deal(requests, [1, 1]) == [some(1), some(0)]
}

test "a blocked seat gets no card, even in the lettering" {
  blocked = Request { ..lettering([0, 9]), is_usable: false }
  expect deal([blocked, background([0, 9])], [1, 0]) == [none, some(0)]
}

test "between equal claims, the lower turn wins" {
  requests = [background([0, 9], 3), background([0, 9], 1), background([0, 9], 2)]
  expect deal(requests, [1, 2]) == [some(1), some(0), some(1)]
}

fn flagged(request: Request) -> Request { Request { ..request, is_hard_to_see: true } }

test "a clear seat gets its color, however little it gains and however much a flagged one loses" {
  expect deal([flagged(background([0, 65_535])), background([0, 1])], [1, 1]) == [some(1), some(0)]
  expect deal([flagged(lettering([0, 65_535])), lettering([0, 1])], [1, 1]) == [some(1), some(0)]
}

test "lettering that's hard to see still comes before clear background" {
  expect deal([background([0, 65_535]), flagged(lettering([0, 1]))], [1, 1]) == [some(1), some(0)]
}

test "flagged lettering that's as happy with either color leaves the one that a clear seat needs" {
  expect deal([flagged(lettering([5, 5])), background([0, 9])], [1, 1]) == [some(1), some(0)]
}

// The total penalties of the lettering, and then of the background. Each is for the clear seats,
// and then for those that are hard to see.
type Totals = (List<Int>, List<Int>)

fn total_penalties(requests: [Request], cards: [Size?]) -> Totals {
  var in_lettering: List<Int> = [0, 0], in_background: List<Int> = [0, 0]
  for seat, request in requests {
    color = cards[seat] else continue
    mismatch = Int(request.wish.mismatches[color])
    quarters = mismatch * (40_000 + mismatch) / 10_000
    at = Int(request.is_hard_to_see)
    if request.wish.is_lettering {
      in_lettering[at] += quarters
    } else {
      in_background[at] += quarters
    }
  }

  (in_lettering, in_background)
}

// Tries every way to give cards to the seats that come after those in `cards`.
fn best_totals(requests: [Request], stock: [Size], cards: [Size?]) -> Totals? {
  if cards.size == requests.size { return total_penalties(requests, cards) }
  if not requests[cards.size].is_usable { return best_totals(requests, stock, cards + [none]) }

  var options = List<Totals>()
  for color, count in stock {
    if cards.count(card => card == some(color)) == count { continue }
    if best_totals(requests, stock, cards + [some(color)]) is some(found) { options.push(found) }
  }

  options.min()
}

test "no other deal is better for one group, and as good for those before it" (seed: Int) {
  var rng = random.new(seed)
  mismatches: [u16; 5] = [0, 1, 2, 700, 65_535]
  has_flags = each(false, true)
  requests = List.filled_by(rng.below(8), _ => Request {
    is_usable: rng.below(5) > 0,
    is_hard_to_see: has_flags and rng.below(2) == 0,
    wish: Wish {
      is_lettering: rng.below(2) == 0,
      mismatches: List.filled_by(3, _ => mismatches[rng.below(5)]),
    },
    turn: rng.below(3),
  })

  var stock = List<Size>.filled(3, 0)
  for _ in 0..requests.count(request => request.is_usable) + each(0, 1) { stock[rng.below(3)] += 1 }

  cards = deal(requests, stock)
  for seat, request in requests { expect (cards[seat] is not none) == request.is_usable }
  for color, count in stock { expect cards.count(card => card == some(color)) <= count }
  expect some(total_penalties(requests, cards)) == best_totals(requests, stock, [])
}
