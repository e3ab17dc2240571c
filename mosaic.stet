// Plans a picture that's made of cards held up in a stadium's stand.

part proofs/mosaic

import ./bundles { are_bundles_for, bundles_of }
import ./color { Palette, Rgb }
import ./dealing
import ./design { Design }
import ./gaps
import ./nearby
import ./placement { BadPin, Placed, Placement, place }
import ./projection { BadView, Point, Seat, Stand }
import ./readability
import ./requests { requests_of }

// The cards of one color that the club owns. A plan names a color by its index in the stock.
pub data Supply { color: Rgb, count: u32 }

pub data Plan {
  // The color of each seat's card, in the order of the stand's seats. A blocked seat has none.
  cards: List<Size?> = [],
  // For each row, how many cards of each color to put in its bundle.
  bundles: Map<Text, List<Size>> = Map(),
  // How many usable seats are in the lettering.
  lettering_count: Size = 0,
  // The seats in the lettering that don't stand out, as indexes into the stand's seats, in rising
  // order. Each one's card is too like that of the nearest usable seat outside the lettering.
  unreadable: List<Size> = [],
  // How many times as wide and high the picture is as under the whole placement.
  zoom: F64 = 1.0,
  // How many of the design's pixels are marked as lettering.
  marked_count: Size = 0,
  // How many of those have their middles in no usable seat's patch. It's seldom 0 on a real stand,
  // since even the slits between cards count.
  marked_on_gaps: Size = 0,
}

pub data TooFewCards { needed: Size, owned: Size }

TooFewCards is Shown {
  fn text(self) -> Text {
    "the stand needs {@needed} cards, and the club owns {@owned}"
  }
}

// Does what `fill_placed` does with the whole placement.
export fn fill(edit plan: Plan, design: Design, stand: Stand, viewpoint: Point, stock: [Supply])
    fails TooFewCards | BadView {
  fill_placed(edit plan, design, stand, viewpoint, stock, :whole) catch BadPin(_) {
    panic("the whole placement has no pin")
  }
}

// Replaces `plan` with the one that best shows `design` to someone at `viewpoint`, using only the
// cards in `stock`. If it fails, `plan` is left as it was.
export fn fill_placed(
  edit plan: Plan,
  design: Design,
  stand: Stand,
  viewpoint: Point,
  stock: [Supply],
  placement: Placement,
) fails TooFewCards | BadView | BadPin {
  // **One card each.**
  claim if succeeds {
    plan.cards.size == stand.seats.size and every index, seat in stand.seats {
      if plan.cards[index] is some(color) {
        not seat.is_blocked and color < stock.size
      } else {
        seat.is_blocked
      }
    }
  }

  // **Within the stock.**
  claim if succeeds {
    every color, supply in stock { plan.cards.count_of(some(color)) <= supply.count }
  }

  // **Lettering first.**
  claim if succeeds
      and place(design, stand, viewpoint, placement) returns projected
      and palette_of(stock) returns palette
      and requests_of(design, stand.seats, projected.patches, palette) returns asked {
    dealing.is_lettering_first(asked, stock.map(supply => Size(supply.count)), plan.cards)
  }

  // **Clear seats first.**
  claim if succeeds
      and place(design, stand, viewpoint, placement) returns projected
      and palette_of(stock) returns palette
      and requests_of(design, stand.seats, projected.patches, palette) returns asked {
    dealing.is_clear_first(asked, stock.map(supply => Size(supply.count)), plan.cards)
  }

  // **Where it matters most.**
  claim if succeeds
      and place(design, stand, viewpoint, placement) returns projected
      and palette_of(stock) returns palette
      and requests_of(design, stand.seats, projected.patches, palette) returns asked {
    dealing.is_best(asked, stock.map(supply => Size(supply.count)), plan.cards)
  }

  // **Bundles.**
  claim if succeeds {
    are_bundles_for(plan.bundles, stand.seats, plan.cards, stock.size)
  }

  // **The number of seats in the lettering.**
  claim if succeeds and place(design, stand, viewpoint, placement) returns projected {
    plan.lettering_count == range_list(0, stand.seats.size).count(seat => {
      not stand.seats[seat].is_blocked and design.is_lettering_under(projected.patches[seat])
    })
  }

  // **Every unreadable seat, and no other.**
  claim if succeeds
      and place(design, stand, viewpoint, placement) returns projected
      and palette_of(stock) returns palette
      and requests_of(design, stand.seats, projected.patches, palette) returns asked
      and nearby.middles_of(projected.patches) returns middles {
    shades = stock.map(supply => palette.shade_of(supply.color))
    readability.is_list_for(plan.unreadable, asked, middles, plan.cards, shades)
  }

  // **The zoom, and the marked pixels.**
  claim if succeeds and place(design, stand, viewpoint, placement) returns projected {
    identical(plan.zoom, projected.zoom)
      and plan.marked_count == design.pixels.count(pixel => pixel.is_lettering)
      and plan.marked_on_gaps == gaps.count_on_gaps(design, stand.seats, projected.patches)
  }

  // **Untouched.** Too few cards are always refused, and enough are never refused as too few.
  claim if fails { identical(plan, old plan) }
  claim (fails TooFewCards)
    == (stock.sum(supply => supply.count) < stand.seats.count(seat => not seat.is_blocked))
  claim if fails TooFewCards(short) {
    short.needed == stand.seats.count(seat => not seat.is_blocked)
      and short.owned == stock.sum(supply => supply.count)
  }

  // **No other refusal.** With enough cards, it fails only if `place` does.
  claim if not (fails TooFewCards) { fails == (place(design, stand, viewpoint, placement) fails) }

  claim if fails BadView(reason) {
    place(design, stand, viewpoint, placement) fails BadView(given) and given == reason
  }

  claim if fails BadPin(reason) {
    place(design, stand, viewpoint, placement) fails BadPin(given) and given == reason
  }

  counts = stock.map(supply => Size(supply.count))
  check_enough_cards(counts, stand.seats)
  Placed { patches, zoom } = place(design, stand, viewpoint, placement)

  palette = palette_of(stock)
  requests = requests_of(design, stand.seats, patches, palette)
  cards = dealing.deal(requests, counts)
  bundles = bundles_of(stand.seats, cards, stock.size)

  // The rest is only reported, and changes no card.
  lettering_count = requests.count(request => request.is_lettering())
  middles = nearby.middles_of(patches)
  unreadable = readability.unreadable_seats(requests, middles, cards, palette.shades)
  marked_count = design.pixels.count(pixel => pixel.is_lettering)
  marked_on_gaps = gaps.marked_on_gaps(design, stand.seats, patches)
  plan = Plan { cards, bundles, lettering_count, unreadable, zoom, marked_count, marked_on_gaps }
}

fn check_enough_cards(counts: [Size], seats: [Seat]) fails TooFewCards {
  needed = seats.count(seat => not seat.is_blocked)
  owned = counts.sum()
  if owned < needed { fail TooFewCards { needed, owned } }
}

fn palette_of(stock: [Supply]) -> Palette {
  claim result.listed == stock.map(supply => supply.color)

  Palette.of(stock.map(supply => supply.color))
}
