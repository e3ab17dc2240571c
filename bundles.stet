// Counts how many cards of each color go in each row's bundle.

import ./projection { Seat }

pub fn bundles_of(seats: [Seat], cards: [Size?], color_count: Size) -> Map<Text, List<Size>> {
  require cards.size == seats.size
  claim are_bundles_for(result, seats, cards, color_count)

  var bundles = Map<Text, List<Size>>()
  for index, seat in seats {
    invariant every done in 0..index { bundles.has(seats[done].row) }
    invariant every row, _ in bundles {
      any done in 0..index { seats[done].row == row }
    }

    invariant every row, bundle in bundles {
      bundle.size == color_count and every color, count in bundle {
        count == range_list(0, index)
          .count(done => seats[done].row == row and cards[done] == some(color))
      }
    }

    edit bundle = bundles.get_or_insert_by(seat.row, () => List.filled(color_count, 0))
    if cards[index] is some(color) { bundle[color] += 1 }
  }

  bundles
}

// There's a bundle for each row and no other, and it counts the cards of that row's seats.
pub spec fn are_bundles_for(
  bundles: Map<Text, List<Size>>,
  seats: [Seat],
  cards: [Size?],
  color_count: Int,
) -> Bool {
  cards.size == seats.size
    and (every seat in seats { bundles.has(seat.row) })
    and (every row, _ in bundles {
      any seat in seats { seat.row == row }
    })
    and (every row, bundle in bundles {
      bundle.size == color_count and every color, count in bundle {
        count == range_list(0, seats.size)
          .count(index => seats[index].row == row and cards[index] == some(color))
      }
    })
}
