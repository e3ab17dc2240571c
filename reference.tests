// A slow model of how the picture is read, for tests to compare with. It's written from the rules
// in README.md and NOTES.md, and mustn't call the code that it checks.

import ./color { Rgb }
import ./design { Design, Pixel }
import ./projection { Patch, Seat }

// These are the formulas that Björn Ottosson published with Oklab.
pub fn oklab(color: Rgb) -> (F64, F64, F64) {
  (red, green, blue) = (light_of(color.red), light_of(color.green), light_of(color.blue))
  long = (0.4122214708 * red + 0.5363325363 * green + 0.0514459929 * blue).cbrt()
  medium = (0.2119034982 * red + 0.6806995451 * green + 0.1073969566 * blue).cbrt()
  short = (0.0883024619 * red + 0.2817188376 * green + 0.6299787005 * blue).cbrt()
  lightness = 0.2104542553 * long + 0.7936177850 * medium - 0.0040720468 * short
  green_to_red = 1.9779984951 * long - 2.4285922050 * medium + 0.4505937099 * short
  blue_to_yellow = 0.0259040371 * long + 0.7827717662 * medium - 0.8086757660 * short
  (lightness, green_to_red, blue_to_yellow)
}

// Undoes sRGB's curve.
fn light_of(channel: u8) -> F64 {
  level = F64(channel) / 255.0
  if level <= 0.04045 { level / 12.92 } else { ((level + 0.055) / 1.055).pow(2.4) }
}

// The distance in Oklab, where black to white is 10,000.
pub fn distance(a: Rgb, b: Rgb) -> F64 {
  (from, to) = (oklab(a), oklab(b))
  10_000.0 * ((from.0 - to.0).powi(2) + (from.1 - to.1).powi(2) + (from.2 - to.2).powi(2)).sqrt()
}

pub fn is_black(color: Rgb) -> Bool { max(color.red, max(color.green, color.blue)) < 46 }

// Returns what a color counts as, if the stock lists these colors.
pub fn counted(color: Rgb, listed: [Rgb]) -> Rgb {
  blacks = listed.filter(is_black)
  if is_black(color) and not blacks.is_empty() { return blacks[0] }

  for card in listed.sorted_by(card => distance(color, card)) {
    offsets = [
      Int(card.red) - color.red,
      Int(card.green) - color.green,
      Int(card.blue) - color.blue,
    ]
    if offsets.all(offset => -3 <= offset <= 3) {
      return if is_black(card) { blacks[0] } else { card }
    }
  }

  color
}

// Repaints the whole design in the colors that it counts as.
pub fn repainted(design: Design, listed: [Rgb]) -> Design {
  pixels = design.pixels.map(pixel => Pixel { ..pixel, color: counted(pixel.color, listed) })
  Design { ..design, pixels, backdrop: counted(design.backdrop, listed) }
}

// Returns what's at the middle of each cell, if the patch is cut into 5 by 5.
fn points_under(design: Design, patch: Patch) -> List<Pixel> {
  var points = List<Pixel>()
  for down in [0.1, 0.3, 0.5, 0.7, 0.9] {
    for across in [0.1, 0.3, 0.5, 0.7, 0.9] {
      x = patch.left + across * (patch.right - patch.left)
      y = patch.top + down * (patch.bottom - patch.top)
      var found = Pixel { color: design.backdrop, is_lettering: false }
      for row, pixels in design.pixels.chunks(design.width).list() {
        for column, pixel in pixels {
          if F64(column) <= x < F64(column + 1) and F64(row) <= y < F64(row + 1) { found = pixel }
        }
      }

      points.push(found)
    }
  }

  points
}

pub fn is_in_lettering(design: Design, patch: Patch) -> Bool {
  points_under(design, patch).count(point => point.is_lettering) >= 13
}

// The card's mean distance from the points that are of the seat's own kind, with no rounding.
pub fn mismatch(design: Design, patch: Patch, card: Rgb, listed: [Rgb]) -> F64 {
  is_lettering = is_in_lettering(design, patch)
  points = points_under(repainted(design, listed), patch)
    .filter(point => point.is_lettering == is_lettering)
  points.sum(point => distance(point.color, counted(card, listed))) / F64(points.size)
}

fn middle_of(patch: Patch) -> (F64, F64) {
  (patch.left / 2.0 + patch.right / 2.0, patch.top / 2.0 + patch.bottom / 2.0)
}

// Returns each of `others` that's nearest to `seat`, rounding aside.
pub fn nearest_seats(patches: [Patch], seat: Size, others: [Size]) -> List<Size> {
  (x, y) = middle_of(patches[seat])
  distances = others.map(other => {
    middle = middle_of(patches[other])
    (other, (middle.0 - x).hypot(middle.1 - y))
  })

  least = distances.map(pair => pair.1).min() else return []
  rounding = 1e-12 * patches.sum(patch => patch.left.abs() + patch.top.abs()) / F64(patches.size)
  distances.filter(pair => pair.1 <= least + rounding).map(pair => pair.0)
}

// Returns the top left corner of each marked pixel.
pub fn marked_pixels(design: Design) -> List<(F64, F64)> {
  List
    .filled_by(design.pixels.size, index => index)
    .filter(index => design.pixels[index].is_lettering)
    .map(index => (F64(index % design.width), F64(index / design.width)))
}

pub fn marked_on_gaps(design: Design, seats: [Seat], patches: [Patch]) -> Size {
  marked_pixels(design).count(((left, top)) => {
    (x, y) = (left + 0.5, top + 0.5)
    for seat, patch in patches {
      outs = [patch.left - x, x - patch.right, patch.top - y, y - patch.bottom]
      if not seats[seat].is_blocked and outs.all(out => out < 1e-6) { return false }
    }

    true
  })
}

// A slow model of the outline, which never builds it. Its edges are on the lines that join two
// corners of the patches and have all the other corners on one side. For each marked pixel, this
// returns how far its furthest corner is past any of those lines, which is under 0 if it's inside.
pub fn marked_distances_out(design: Design, patches: [Patch]) -> List<F64> {
  corners = patches.flat_map(patch => corners_of(patch))
  var edges = List<((F64, F64), (F64, F64))>()
  for from in corners {
    for to in corners {
      // Corners that are only apart by rounding don't give a direction.
      if (to.0 - from.0).hypot(to.1 - from.1) < 1e-9 { continue }
      if corners.all(corner => past(corner, from, to) < 1e-10) { edges.push((from, to)) }
    }
  }

  marked_pixels(design).map(((left, top)) => {
    var out = -F64.infinity()
    for corner in corners_of(Patch { left, top, right: left + 1.0, bottom: top + 1.0 }) {
      for (from, to) in edges { out = max(out, past(corner, from, to)) }
    }

    out
  })
}

fn corners_of(patch: Patch) -> List<(F64, F64)> {
  [patch.left, patch.right].flat_map(x => [(x, patch.top), (x, patch.bottom)])
}

// Returns how far `point` is to one side of the line through the other two.
fn past(point: (F64, F64), from: (F64, F64), to: (F64, F64)) -> F64 {
  (across, down) = (to.0 - from.0, to.1 - from.1)
  ((point.0 - from.0) * down - (point.1 - from.1) * across) / across.hypot(down)
}
