// Which card a seat gets when its own color is short or missing, among tones and hues.

import ./color { Rgb }
import ./design { Pixel }
import ./helpers { black, colors_in, gray, line_of, plan_for, rgb, supplies, wall, white, yellow }
import ./mosaic { Supply }
import ./reference

// Returns the card that each seat gets, in a line of seats that each cover one of `inks`.
fn cards_for(inks: [Rgb], stock: [Supply], is_lettering: Bool) -> List<Rgb> {
  design = line_of(inks.map(color => Pixel { color, is_lettering }))
  colors_in(plan_for(design, wall(inks.size, 1), stock), stock)
}

test "the only gray card goes to a black seat and not a gray one, if the other gets white" {
  stock = supplies([(gray(128), 1), (white, 1)])
  expect cards_for([black, gray(100)], stock, each(false, true)) == [gray(128), white]
}

test "the only blue card goes to a navy seat and not a blue one, if the other gets white" {
  (navy, royal) = (rgb(0, 0, 80), rgb(40, 80, 220))
  stock = supplies([(royal, 1), (white, 1)])
  expect cards_for([navy, royal], stock, false) == [royal, white]
}

test "a seat keeps its own color, if giving it up would leave two seats plainly wrong" {
  // Black would look worse for white than for yellow, but only a little.
  stock = supplies([(yellow, 1), (black, 1)])
  expect cards_for([white, yellow], stock, false) == [black, yellow]
}

test "a smooth fade doesn't get stripes when its dark cards run out" {
  stock = supplies([(black, 4), (gray(128), 12), (white, 99)])
  fade = List.filled_by(24, step => gray(u8(46 + 3 * step)))
  expect cards_for(fade, stock, false)
    == List.filled(4, black) + List.filled(12, gray(128)) + List.filled(8, white)

  // The first ten tones of this one are blacks, so they share the black cards as one flat color.
  from_black = cards_for(List.filled_by(24, step => gray(u8(5 * step))), stock, false)
  expect from_black[..10].count(card => card == black) == 4
  expect from_black[..10].count(card => card == gray(128)) == 6
  expect from_black[10..] == List.filled(6, gray(128)) + List.filled(8, white)
}

// Says which of red, green and blue are lit. All three make gray.
type Hue = [Bool; 3]

fn tone_of(hue: Hue, level: u8) -> Rgb {
  channels = hue.map(is_lit => if is_lit { level } else { 0 })
  rgb(channels[0], channels[1], channels[2])
}

// The eye can just notice about 0.02.
fn is_plainly_darker(a: Rgb, b: Rgb) -> Bool { reference.oklab(a).0 + 0.03 < reference.oklab(b).0 }

test "in tones of one hue, a plainly darker seat never gets a plainly lighter card" (
  hue: Hue,
  ink_levels: [u8; 12],
  card_levels: [u8; 4],
  cards: [u8; 12],
  is_lettering: Bool,
) {
  var stock = card_levels.map(level => Supply { color: tone_of(hue, level), count: 0 })
  for card in cards { stock[card % 4].count += 1 }
  stock[0].count += each(0, 12)

  inks = ink_levels.map(level => tone_of(hue, level))
  listed = stock.map(supply => supply.color)
  given = cards_for(inks, stock, is_lettering).map(card => reference.counted(card, listed))
  tones = inks.map(color => reference.counted(color, listed))
  for seat, tone in tones {
    for other, other_tone in tones {
      if is_plainly_darker(tone, other_tone) {
        expect not is_plainly_darker(given[other], given[seat])
      }
    }
  }
}

test "a darker card of the right hue beats one that's just as light and of the wrong hue" {
  // In Oklab, the first two differ only from red to green, and the last two from blue to yellow.
  rose = rgb(210, 132, 156)
  teal = rgb(75, 179, 161)
  violet = rgb(134, 155, 221)
  ochre = rgb(183, 156, 81)
  (color, wrong) = each((rose, teal), (teal, rose), (violet, ochre), (ochre, violet))
  darker = rgb(color.red - 25, color.green - 25, color.blue - 25)

  expect cards_for([color], supplies([(wrong, 1), (darker, 1)]), each(false, true)) == [darker]
}
