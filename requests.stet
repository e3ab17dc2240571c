// Gathers what each seat asks for, which is all that's needed to deal the cards.

import ./color { Palette }
import ./costs { Rank }
import ./design { Design, Wish }
import ./dithering
import ./projection { Patch, Seat }

// Where seats have an equal claim to a scarce color, the ones with the lower `turn` get it.
pub data Request { is_usable: Bool, is_hard_to_see: Bool = false, wish: Wish, turn: Int }

// A blocked seat is neither lettering nor ground.
pub fn Request.is_lettering(self) -> Bool { @is_usable and @wish.is_lettering }
pub fn Request.is_ground(self) -> Bool { @is_usable and not @wish.is_lettering }

// The seats of each rank come out as if there were none after them, and only their ties are settled
// to suit those. Lettering comes before background even if it's hard to see.
table rank_of(is_lettering: Bool, is_hard_to_see: Bool) -> Rank {
  true  | false => :clear_lettering
  true  | true  => :hard_lettering
  false | false => :clear_background
  false | true  => :hard_background
}

pub fn Request.rank(self) -> Rank { rank_of(@wish.is_lettering, @is_hard_to_see) }

pub fn requests_of(
  design: Design,
  seats: [Seat],
  patches: [Patch],
  palette: Palette,
) -> List<Request> {
  require patches.size == seats.size

  // This ties the rules about lettering and the best plan to the picture. Each seat's request comes
  // from its own patch.
  claim result.size == seats.size and every seat, request in result {
    request.is_usable == not seats[seat].is_blocked
      and request.is_hard_to_see == seats[seat].is_hard_to_see
      and is_wish_for(request.wish, design, patches[seat], palette)
  }

  turns = dithering.turns_of(patches)
  List.filled_by(patches.size, seat => Request {
    is_usable: not seats[seat].is_blocked,
    is_hard_to_see: seats[seat].is_hard_to_see,
    wish: design.wish_at(patches[seat], palette),
    turn: turns[seat],
  })
}

spec fn is_wish_for(wish: Wish, design: Design, patch: Patch, palette: Palette) -> Bool {
  wish.is_lettering == design.is_lettering_under(patch)
    and wish.mismatches.size == palette.listed.size
    and every color, card in palette.listed {
      wish.mismatches[color] == design.mismatch_under(patch, palette.shade_of(card), palette)
    }
}
