// How far apart colors are, which ones count as one, and what that does to a plan.

import random
import ./design { Design, Pixel }
import ./helpers {
  Dark, black, blue, colors_in, design_of, gray, ink, line_of, marked, plan_for, red, rgb, supplies,
  unmarked, wall, white,
}
import ./mosaic { Plan, Supply }
import ./reference

test "no two colors are further apart than black and white" (a: Rgb, b: Rgb) {
  expect 0 <= distance(a.shade(), b.shade()) <= 10_000
}

test "the primary colors have their published shades" {
  (color, published) = each(
    (rgb(255, 0, 0), vec3(0.62796, 0.22486, 0.12585)),
    (rgb(0, 255, 0), vec3(0.86644, -0.23389, 0.17950)),
    (rgb(0, 0, 255), vec3(0.45201, -0.03246, -0.31153)),
    (white, vec3(1.0, 0.0, 0.0)),
    (black, vec3(0.0, 0.0, 0.0)),
  )

  expect (color.shade() - published).length() < 1e-5
}

test "the distance between any two colors is Oklab's, to the nearest step" (a: Rgb, b: Rgb) {
  // The published formulas have ten digits, which could tip a half step either way.
  expect (F64(distance(a.shade(), b.shade())) - reference.distance(a, b)).abs() < 0.501
}

// Plans one letter with a seat of ground on each side.
fn plan_for_letter(letter: Rgb, ground: Rgb, stock: [Supply]) -> Plan {
  design = line_of([unmarked(ground), marked(letter), unmarked(ground)], backdrop: white)
  plan_for(design, wall(3, 1), stock)
}

fn cards_for_letter(letter: Rgb, ground: Rgb, stock: [Supply]) -> List<Rgb> {
  colors_in(plan_for_letter(letter, ground, stock), stock)
}

const ten_each = supplies([(black, 10), (white, 10), (blue, 10)])

test "a word in printer's black gets black cards" {
  expect cards_for_letter(ink, white, ten_each) == [white, black, white]

  on_blue = plan_for_letter(ink, blue, ten_each)
  expect colors_in(on_blue, ten_each) == [blue, black, blue] and on_blue.unreadable == []
}

test "a black has no channel over 45" {
  expect cards_for_letter(rgb(45, 45, 45), white, ten_each) == [white, black, white]
  over = each(rgb(45, 45, 46), rgb(45, 46, 45), rgb(46, 45, 45))
  expect cards_for_letter(over, white, ten_each) == [white, blue, white]
}

test "with no black listed, a black gets the nearest card" {
  expect cards_for_letter(ink, white, ten_each[1..]) == [white, blue, white]
}

test "each batch of black keeps its own count and its own column" {
  stock = supplies([(ink, 1), (black, 2), (blue, 10)])
  design = line_of([marked(ink), marked(ink), marked(ink)], backdrop: white)
  expect plan_for(design, wall(3, 1), stock).bundles["0"] == [1, 2, 0]
}

test "a black with a count of 0 is still the first one listed" {
  stock = supplies([(ink, 0), (blue, 3), (gray(45), 1), (white, 2)])
  plan = plan_for_letter(black, white, stock)
  expect colors_in(plan, stock)[1] == gray(45) and plan.bundles["0"] == [0, 0, 1, 2]
}

// Plans a wall of 100 by 40 with red cards for three quarters of it.
fn plan_short_of_red(design: Design) -> Plan {
  plan_for(design, wall(100, 40, pitch: 0.5), supplies([(red, 3_000), (white, 1_000)]))
}

fn red_design(width: Size, backdrop: Rgb) -> Design {
  Design { width, height: 40, pixels: List.filled(width * 40, unmarked(red)), backdrop }
}

// Plans a design that's red, apart from the 25 columns on its left.
fn plan_with_quarter(color: Rgb) -> Plan {
  var design = red_design(100, red)
  for index, edit pixel in design.pixels {
    if index % 100 < 25 { pixel.color = color }
  }

  plan_short_of_red(design)
}

fn whites_in_quarter(plan: Plan) -> Int {
  plan.cards.chunks(100).list().sum(row => row[..25].count(card => card == some(1)))
}

test "a red that's up to 3 levels off doesn't draw the shortage" {
  plan = plan_with_quarter(each(rgb(201, 0, 0), rgb(197, 3, 3)))
  expect whites_in_quarter(plan) == 249
  expect plan == plan_with_quarter(red)
}

test "a red that's 4 levels off is a color of its own" {
  expect whites_in_quarter(plan_with_quarter(rgb(204, 0, 0))) == 1_000
}

test "a backdrop that's one level off doesn't draw the shortage" {
  expect plan_short_of_red(red_design(50, rgb(201, 0, 0))) == plan_short_of_red(red_design(50, red))
}

test "two cards that are 2 levels apart each go to their own color" {
  other = rgb(202, 0, 0)
  design = line_of([unmarked(red), unmarked(other)], backdrop: white)
  plan = plan_for(design, wall(2, 1), supplies([(other, 5), (red, 5)]))
  expect plan.cards == [some(1), some(0)]
}

test "the nearest card is measured in Oklab, and not in levels" {
  stock = supplies([(rgb(202, 0, 0), 3), (rgb(200, 3, 0), 3)])
  plan = plan_for(design_of(["rrr"], backdrop: white), wall(3, 1), stock)
  expect colors_in(plan, stock) == List.filled(3, rgb(200, 3, 0))
}

test "with no black listed, a black that's near a card shares it as one flat color" {
  stock = supplies([(gray(46), 1), (white, 2)])
  plans = [gray(45), gray(46)].map(second => {
    design = line_of([gray(46), second, white].map(unmarked), backdrop: white)
    plan_for(design, wall(3, 1), stock)
  })

  expect plans[0].cards[0] == some(0) and plans[0] == plans[1]
}

fn counts_as(color: Rgb, other: Rgb, listed: [Rgb]) -> Bool {
  Palette.of(listed).shade_of(color) == other.shade()
}

test "a color counts as the nearest of the cards that are within 3, even by under a step" {
  expect counts_as(rgb(201, 0, 0), red, [rgb(204, 0, 0), red])
  expect counts_as(rgb(2, 255, 0), rgb(3, 255, 0), [rgb(0, 255, 0), rgb(3, 255, 0)])

  // The first of these is the nearer, but it's 4 levels off.
  expect counts_as(red, rgb(203, 3, 3), [rgb(200, 0, 4), rgb(203, 3, 3)])
}

test "a color that's near a later batch of black counts as the first" {
  expect counts_as(gray(47), black, [white, black, gray(44)])
  expect counts_as(gray(47), gray(48), [white, black, gray(44), gray(48)])
}

test "a black that's near a lighter card counts as it only if no black is listed" {
  expect counts_as(gray(45), gray(46), [gray(46)])
  expect counts_as(gray(45), black, [gray(46), black])
}

test "artwork in any blacks gets black cards while they last, whatever else is in the box" (
  inks: [[Dark; 3]; 4],
  batches: [([Dark; 3], u8); 3],
  others: [Rgb],
  seed: Int,
) {
  blacks = inks.map(levels => rgb(levels[0], levels[1], levels[2]))
  design = line_of([marked(blacks[0]), unmarked(blacks[1]), marked(blacks[2])], backdrop: blacks[3])

  var stock = others.map(color => Supply { color, count: 5 }), rng = random.new(seed)
  stock.push(Supply { color: blue, count: 5 })
  for (levels, count) in batches {
    stock.push(Supply { color: rgb(levels[0], levels[1], levels[2]), count: count % 3 })
  }

  rng.shuffle(edit stock)
  owned = stock.filter(supply => reference.is_black(supply.color)).sum(supply => Int(supply.count))
  given = colors_in(plan_for(design, wall(5, 1), stock), stock)
  expect given.count(reference.is_black) == min(owned, 5)
}

test "a shortage of black falls on the same seats, however it's split into batches" (
  counts: [u8; 3],
  is_lettering: Bool,
) {
  (first, second, third) = (u32(counts[0] / 3), u32(counts[1] / 3), u32(counts[2] / 3))
  whole = supplies([(ink, first + second + third), (blue, 256)])
  split = supplies([(ink, first), (blue, 256), (black, second), (gray(45), third)])
  design = line_of([Pixel { color: gray(20), is_lettering }], backdrop: white)
  replaced = [whole, split].map(stock => {
    plan_for(design, wall(16, 16), stock).cards.map(card => card == some(1))
  })

  expect replaced[0] == replaced[1]
}

fn nudged(color: Rgb, edit rng: random.Rng) -> Rgb {
  levels = [color.red, color.green, color.blue].map(level => {
    u8((Int(level) + rng.below(7) - 3).clamp(0, 255))
  })

  rgb(levels[0], levels[1], levels[2])
}

test "a picture that's up to 3 levels off its cards has its shortage spread like a flat one" (
  color: Rgb,
  short: u8,
  is_lettering: Bool,
  seed: Int,
) {
  replacement = Rgb { ..color, green: color.green +% 128 }
  stock = supplies([(color, 256 - u32(short)), (replacement, 256)])
  pixels = List.filled(12 * 16, Pixel { color, is_lettering })
  flat = Design { width: 12, height: 16, pixels, backdrop: color }

  var uneven = copy flat, rng = random.new(seed)
  uneven.backdrop = nudged(color, edit rng)
  for edit pixel in uneven.pixels { pixel.color = nudged(color, edit rng) }
  expect plan_for(uneven, wall(16, 16), stock) == plan_for(flat, wall(16, 16), stock)
}

// Colors that are drawn evenly seldom count as one. These are in clusters, and one cluster lies
// across the edge of the blacks.
fn clustered_color(edit rng: random.Rng) -> Rgb {
  corner = [black, ink, rgb(41, 41, 41), rgb(196, 0, 0), blue, rgb(249, 249, 249)][rng.below(6)]
  levels = [corner.red, corner.green, corner.blue].map(level => level + u8(rng.below(7)))
  rgb(levels[0], levels[1], levels[2])
}

// A design, and a stock with just enough cards for a wall of 6 by 4. Some counts may be 0.
fn clustered_mosaic(edit rng: random.Rng) -> (Design, List<Supply>) {
  (width, height) = (1 + rng.below(9), 1 + rng.below(6))
  pixels = List.filled_by(width * height, _ => {
    Pixel { color: clustered_color(edit rng), is_lettering: rng.below(2) == 0 }
  })

  var stock = List.filled_by(1 + rng.below(12), _ => {
    Supply { color: clustered_color(edit rng), count: 0 }
  })

  for _ in 0..24 { stock[rng.below(stock.size)].count += 1 }
  (Design { width, height, pixels, backdrop: clustered_color(edit rng) }, stock)
}

test "each color counts as what the slow model says" (seed: Int) {
  var rng = random.new(seed)
  (design, stock) = clustered_mosaic(edit rng)
  listed = stock.map(supply => supply.color)
  for color in design.pixels.map(pixel => pixel.color) + listed {
    expect counts_as(color, reference.counted(color, listed), listed)
  }
}

test "changing colors to others that count the same never changes the plan" (seed: Int) {
  var rng = random.new(seed)
  (design, stock) = clustered_mosaic(edit rng)
  listed = stock.map(supply => supply.color)
  plan = plan_for(design, wall(6, 4), stock)
  expect plan_for(reference.repainted(design, listed), wall(6, 4), stock) == plan

  var changed = copy design
  for _ in 0..20 {
    color = clustered_color(edit rng)
    counted = reference.counted(color, listed)
    if reference.counted(changed.backdrop, listed) == counted { changed.backdrop = color }
    for edit pixel in changed.pixels {
      if reference.counted(pixel.color, listed) == counted and rng.below(2) == 0 {
        pixel.color = color
      }
    }
  }

  expect plan_for(changed, wall(6, 4), stock) == plan
}

test "every black in the stock is shared out as if it were the first one listed" (seed: Int) {
  var rng = random.new(seed)
  (design, stock) = clustered_mosaic(edit rng)
  listed = stock.map(supply => supply.color)
  relisted =
    stock.map(supply => Supply { ..supply, color: reference.counted(supply.color, listed) })
  expect plan_for(design, wall(6, 4), stock).cards
    == plan_for(reference.repainted(design, listed), wall(6, 4), relisted).cards
}
