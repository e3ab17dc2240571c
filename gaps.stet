// Counts the marked pixels that no card shows, such as those on a stairway or a blocked seat.

import ./design { Design }
import ./projection { Patch, Seat, tolerance }

// Returns the number of marked pixels whose middles are in no usable seat's patch.
pub fn marked_on_gaps(design: Design, seats: [Seat], patches: [Patch]) -> Size {
  require patches.size == seats.size

  usable = List<Size>.filled_by(seats.size, seat => seat).filter(seat => not seats[seat].is_blocked)
  marked_outside(design, usable.map(seat => Block.under(patches[seat], design)))
}

// The pixels in the columns `left..right` and the rows `top..bottom`.
type Block { left: Size, top: Size, right: Size, bottom: Size }
  where left <= right and top <= bottom

// Returns the pixels whose middles are in the patch.
fn Block.under(patch: Patch, design: Design) -> Block {
  Block {
    left: middles_before(patch.left - tolerance, design.width),
    top: middles_before(patch.top - tolerance, design.height),
    right: middles_before(patch.right + tolerance, design.width),
    bottom: middles_before(patch.bottom + tolerance, design.height),
  }
}

// Of a line of `size` pixels, returns how many have their middles before `edge`.
fn middles_before(edge: F64, size: Size) -> Size { (edge - 0.5).ceil().to_int_clamped(0, size) }

// From this column rightward and from this row down, `change` more blocks cover each pixel.
type Step { column: Size, row: Size, change: Int }

fn Block.steps(self) -> List<Step> {
  [
    Step { column: @left, row: @top, change: 1 },
    Step { column: @right, row: @top, change: -1 },
    Step { column: @left, row: @bottom, change: -1 },
    Step { column: @right, row: @bottom, change: 1 },
  ]
}

// Visits each pixel once. Painting each block would take far longer where many cards overlap.
fn marked_outside(design: Design, blocks: [Block]) -> Size {
  steps = blocks.flat_map(block => block.steps()).sorted_by(step => step.row)

  // For each pixel of the row, this is how many more blocks cover it than the pixel to its left.
  var changes = List.filled(design.width + 1, 0)
  var taken = 0, count = 0
  for row in 0..design.height {
    while taken < steps.size and steps[taken].row <= row {
      changes[steps[taken].column] += steps[taken].change
      taken += 1
    }

    var depth = 0
    for column, pixel in design.row(row) {
      depth += changes[column]
      if pixel.is_lettering and depth == 0 { count += 1 }
    }
  }

  count
}
