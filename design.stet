// Reads the part of the picture that a seat covers, and says how well each color would show it.

part proofs/design

import ./color { Palette, Rgb, Shade, distance, distance_by_rule }
import ./projection { Patch, PixelCount }

pub data Pixel { color: Rgb, is_lettering: Bool }

pub data Design {
  width: PixelCount,
  height: PixelCount,
  // Row by row, from the top left corner.
  pixels: List<Pixel>,
  // The color for the parts of the stand that are outside the picture.
  backdrop: Rgb,
} where width.checked_mul(height) == some(pixels.size), "a design must have width * height pixels"

pub fn Design.row(self, row: Size) -> [Pixel] {
  require row < @height

  @pixels[row * @width..(row + 1) * @width]
}

// What one seat would like to show. For each color of card, `mismatches` says how wrong that color
// would look there, in the steps of `distance`. 0 is a perfect match.
pub data Wish { is_lettering: Bool, mismatches: List<u16> }

// A patch is read at a grid of points, so the time doesn't depend on the picture's resolution. The
// number is odd so that lettering and background can't tie.
const samples_per_side = 5
const sample_count = samples_per_side * samples_per_side

// Returns the wish of the seat that covers `patch`. It's in the lettering if most of the patch is.
pub fn Design.wish_at(self, patch: Patch, palette: Palette) -> Wish {
  claim result.mismatches.size == palette.shades.size
  claim result.is_lettering == @is_lettering_under(patch)
  claim every color, card in palette.shades {
    result.mismatches[color] == @mismatch_under(patch, card, palette)
  }

  samples = @samples_in(patch)
  is_lettering = 2 * samples.count(sample => sample.is_lettering) > samples.size

  // A seat on a letter's edge shows either the letter or what's around it, so the other is ignored.
  shown = samples.filter(sample => sample.is_lettering == is_lettering)
  runs = runs_of(shown, palette)
  Wish { is_lettering, mismatches: palette.shades.map(card => mismatch(runs, card)) }
}

// The terms below state the rules with their own numbers, so that a slip in the code can't change
// them too.
pub spec fn Design.is_lettering_under(self, patch: Patch) -> Bool {
  @points_under(patch).count(point => point.is_lettering) >= 13
}

// Only the points of the seat's own kind count, and there are at least 13 of those.
pub spec fn Design.mismatch_under(self, patch: Patch, card: Shade, palette: Palette) -> Int {
  is_lettering = @is_lettering_under(patch)
  mean_steps(
    @points_under(patch).filter(point => point.is_lettering == is_lettering),
    card,
    palette,
  )
}

spec fn mean_steps(points: [Pixel], card: Shade, palette: Palette) -> Int {
  points.sum(point => distance_by_rule(palette.shade_of(point.color), card)) / max(points.size, 1)
}

// What's at the middle of each cell, line by line, if the patch is cut into 5 by 5.
spec fn Design.points_under(self, patch: Patch) -> [Pixel] {
  range_list(0, 25).map(cell => @point_under(patch, cell))
}

spec fn Design.point_under(self, patch: Patch, cell: Int) -> Pixel {
  x = patch.left + (patch.right - patch.left) * ((F64(cell % 5) + 0.5) / 5.0)
  y = patch.top + (patch.bottom - patch.top) * ((F64(cell / 5 % 5) + 0.5) / 5.0)
  outside = Pixel { color: @backdrop, is_lettering: false }
  column = x.floor().to_int() else return outside
  row = y.floor().to_int() else return outside
  if not (0 <= column < @width and 0 <= row < @height) { return outside }
  @pixels.get(row * @width + column) else outside
}

fn Design.samples_in(self, patch: Patch) -> List<Pixel> {
  claim result == @points_under(patch)

  List.filled_by(sample_count, index => {
    x = sample_position(patch.left, patch.right, index % samples_per_side)
    y = sample_position(patch.top, patch.bottom, index / samples_per_side)
    @pixel_at(x, y) else Pixel { color: @backdrop, is_lettering: false }
  })
}

fn sample_position(start: F64, end: F64, index: Int) -> F64 {
  start + (end - start) * ((F64(index) + 0.5) / F64(samples_per_side))
}

// Returns none outside the picture.
fn Design.pixel_at(self, x: F64, y: F64) -> Pixel? {
  column = try x.floor().to_int(0, @width - 1)
  row = try y.floor().to_int(0, @height - 1)
  @pixels[row * @width + column]
}

// Samples in a row that have one color. Most artwork is flat, so this saves converting each one.
type Run { shade: Shade, size: Size }

fn runs_of(samples: [Pixel], palette: Palette) -> List<Run> {
  claim result.sum(run => run.size) == samples.size
  claim every card: Shade {
    result.sum(run => run.size * distance_by_rule(run.shade, card))
      == samples.sum(sample => distance_by_rule(palette.shade_of(sample.color), card))
  } by {
    runs_add_up(result, samples, palette, card)
  }

  samples
    .chunks_by(sample => sample.color)
    .map(chunk => Run { shade: palette.shade_of(chunk[0].color), size: chunk.size })
}

// Returns the mean distance to the samples. The distance to their mean would be simpler, but would
// put a fringe of some third color along each edge, such as gray between black and white.
fn mismatch(runs: [Run], card: Shade) -> u16 {
  claim result
    == runs.sum(run => run.size * distance_by_rule(run.shade, card))
      / max(runs.sum(run => run.size), 1)

  total = runs.sum(run => run.size * distance(run.shade, card))
  u16(total / runs.sum(run => run.size))
}
