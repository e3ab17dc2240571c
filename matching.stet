// Decides which colors count as one, given the colors that the stock lists.

import ./design { Rgb, Shade }

// No channel of a black is over this. Oklab puts such colors far apart, but a crowd can't tell them
// apart on cards.
const brightest_black = 45

// The colors of the stock, in its order.
pub data Palette {
  listed: List<Rgb>,
  // The shade that each one counts as.
  shades: List<Shade>,
}

pub fn Palette.of(take listed: List<Rgb>) -> Palette {
  claim result.listed == listed and result.shades.size == listed.size
  claim every color, card in listed {
    identical(result.shades[color], counted(card, listed).shade())
  }

  shades = listed.map(card => counted(card, listed).shade())
  Palette { listed, shades }
}

// Returns the color that `color` counts as.
pub fn counted(color: Rgb, listed: [Rgb]) -> Rgb {
  // A black counts as the first black that's listed.
  claim every index, card in listed {
    if is_a_black(color) and is_a_black(card) and not listed[..index].any(is_a_black) {
      result == card
    }
  }

  // Nothing else changes.
  claim result == color or (is_a_black(color) and listed.any(is_a_black))

  if not is_black(color) { return color }
  listed.first_where(is_black) else color
}

fn is_black(color: Rgb) -> Bool {
  max(color.red, max(color.green, color.blue)) <= brightest_black
}

// This has its own numbers, so that a slip in the code can't change the rule too.
spec fn is_a_black(color: Rgb) -> Bool {
  color.red <= 45 and color.green <= 45 and color.blue <= 45
}
