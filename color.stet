// Says how far apart two colors look, and which ones count as one, given those that the stock
// lists.

import colors
import vectors { Vec3, vec3 }

// A color in sRGB.
pub data Rgb { red: u8, green: u8, blue: u8 }

// A color as the eye sees it, in Oklab.
pub type Shade = Vec3<F64>

pub fn Rgb.shade(self) -> Shade {
  (lightness, a, b) = colors.rgb(@red, @green, @blue).to_oklab()
  vec3(lightness, a, b)
}

// In Oklab, black to white is 1, and no two colors are further apart. The eye can just notice about
// 0.02.
const steps_from_black_to_white = 10_000.0

// This is a whole number of steps, so that seats that cover the same color tie exactly.
pub fn distance(a: Shade, b: Shade) -> Int {
  ((a - b).length() * steps_from_black_to_white).round().to_int() else panic("a shade is finite")
}

// No channel of a black is over this. Oklab puts such colors far apart, but a crowd can't tell them
// apart on cards.
const brightest_black = 45

// A drawing program may save a color with each channel this many levels off.
const most_levels_off = 3

// The colors of the stock, in its order. Finding a shade is slow, so theirs are kept.
pub type Palette {
  pub readonly listed: List<Rgb>,
  own_shades: List<Shade>,
  // The shade that each one counts as.
  pub readonly shades: List<Shade>,
}
  claim @own_shades.size == @listed.size and @shades.size == @listed.size
  claim every index, card in @listed { identical(@own_shades[index], card.shade()) }
  claim every index, card in @listed { is_shade_of_card(@shades[index], card, @listed) }

pub fn Palette.of(take listed: List<Rgb>) -> Palette {
  claim result.listed == listed

  own_shades = listed.map(card => card.shade())
  shades = listed.map(card => {
    if is_black(card) and listed.first_where(is_black) is some(first) {
      first.shade()
    } else {
      card.shade()
    }
  })

  Palette { listed, own_shades, shades }
}

// Returns the shade that `color` counts as.
pub fn Palette.shade_of(self, color: Rgb) -> Shade {
  claim if is_black_by_rule(color) and @listed.find_where(is_black_by_rule) is some(first) {
    // A black counts as the first black that's listed.
    identical(result, @listed[first].shade())
  } else if not @listed.has(color) and @listed.any(card => is_close_by_rule(card, color)) {
    // Any other color that's close to a card's, without being one, counts as the nearest such card.
    any card in @listed {
      is_nearest_close_card(card, color, @listed) and is_shade_of_card(result, card, @listed)
    }
  } else {
    // The rules go no further. So two cards are only ever taken for one if both are blacks.
    identical(result, color.shade())
  }

  if is_black(color) and @listed.find_where(is_black) is some(first) { return @shades[first] }

  shade = color.shade()
  var nearest: Size? = none
  for index, card in @listed {
    invariant not @listed[..index].has(color)
    invariant if nearest is some(best) {
      best < index and is_nearest_close_card(@listed[best], color, @listed[..index])
    } else {
      not @listed[..index].any(seen => is_close_by_rule(seen, color))
    }

    if not is_close(card, color) { continue }

    // A card's own color counts as that card. Leaving this to the distances would give the same
    // answer, but the proof would then need to know that no two colors have the same shade.
    if card == color { return @shades[index] }
    if nearest is not some(other)
        or exact_distance(@own_shades[index], shade) < exact_distance(@own_shades[other], shade) {
      nearest = index
    }
  }

  if nearest is some(index) { @shades[index] } else { shade }
}

fn is_black(color: Rgb) -> Bool {
  max(color.red, max(color.green, color.blue)) <= brightest_black
}

fn is_close(a: Rgb, b: Rgb) -> Bool {
  (Int(a.red) - b.red).abs() <= most_levels_off
    and (Int(a.green) - b.green).abs() <= most_levels_off
    and (Int(a.blue) - b.blue).abs() <= most_levels_off
}

// This isn't in whole steps, since colors that are a level apart may be under a step apart.
fn exact_distance(a: Shade, b: Shade) -> F64 { (a - b).length() }

// The terms below state the rules with their own numbers, so that a slip in the code can't change
// them too. So `is_black` is the code, and `is_black_by_rule` is the rule that it's held to.
pub spec fn distance_by_rule(a: Shade, b: Shade) -> Int {
  ((a - b).length() * 10_000.0).round().to_int() else 0
}

spec fn is_black_by_rule(color: Rgb) -> Bool {
  color.red <= 45 and color.green <= 45 and color.blue <= 45
}

spec fn is_shade_of_card(shade: Shade, card: Rgb, listed: [Rgb]) -> Bool {
  if is_black_by_rule(card) and listed.find_where(is_black_by_rule) is some(first) {
    identical(shade, listed[first].shade())
  } else {
    identical(shade, card.shade())
  }
}

spec fn is_close_by_rule(a: Rgb, b: Rgb) -> Bool {
  -3 <= Int(a.red) - b.red <= 3
    and -3 <= Int(a.green) - b.green <= 3
    and -3 <= Int(a.blue) - b.blue <= 3
}

spec fn is_nearest_close_card(card: Rgb, color: Rgb, listed: [Rgb]) -> Bool {
  is_close_by_rule(card, color) and every other in listed {
    not (is_close_by_rule(other, color)
      and (other.shade() - color.shade()).length() < (card.shade() - color.shade()).length())
  }
}
