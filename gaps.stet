// Counts the marked pixels that no card shows, such as those on a stairway or a blocked seat.

part proofs/gaps

import ./design { Design }
import ./projection { Patch, Seat, tolerance }

// Returns the number of marked pixels whose middles are in no usable seat's patch.
pub fn marked_on_gaps(design: Design, seats: [Seat], patches: [Patch]) -> Size {
  require patches.size == seats.size
  claim result == count_on_gaps(design, seats, patches)

  usable = List<Size>.filled_by(seats.size, seat => seat).filter(seat => not seats[seat].is_blocked)
  blocks = usable.map(seat => Block.under(patches[seat], design))
  prove every column: Int, row: Int {
    blocks.any(block => block.holds(column, row)) == is_shown(design, seats, patches, column, row)
  }

  prove every row in 0..design.height {
    count_outside(design, blocks, row, design.width) == count_in_row(design, seats, patches, row)
  }

  marked_outside(design, blocks)
}

pub spec fn count_on_gaps(design: Design, seats: [Seat], patches: [Patch]) -> Int {
  range_list(0, design.height).sum(row => count_in_row(design, seats, patches, row))
}

spec fn count_in_row(design: Design, seats: [Seat], patches: [Patch], row: Int) -> Int {
  range_list(0, design.width).count(column => {
    is_marked(design, column, row) and not is_shown(design, seats, patches, column, row)
  })
}

spec fn is_marked(design: Design, column: Int, row: Int) -> Bool {
  design.pixels.get(row * design.width + column) is some(pixel) and pixel.is_lettering
}

spec fn is_shown(design: Design, seats: [Seat], patches: [Patch], column: Int, row: Int) -> Bool {
  patches.size == seats.size and any seat, patch in patches {
    not seats[seat].is_blocked
      and is_between(column, patch.left, patch.right, design.width)
      and is_between(row, patch.top, patch.bottom, design.height)
  }
}

spec fn is_between(pixel: Int, start: F64, end: F64, size: Size) -> Bool {
  middles_before(start - 1e-6, size) <= pixel < middles_before(end + 1e-6, size)
}

// The pixels in the columns `left..right` and the rows `top..bottom`.
type Block { left: Size, top: Size, right: Size, bottom: Size }
  where left <= right and top <= bottom

spec fn Block.holds(self, column: Int, row: Int) -> Bool {
  @left <= column < @right and @top <= row < @bottom
}

// Returns the pixels whose middles are in the patch.
fn Block.under(patch: Patch, design: Design) -> Block {
  Block {
    left: middles_before(patch.left - tolerance, design.width),
    top: middles_before(patch.top - tolerance, design.height),
    right: middles_before(patch.right + tolerance, design.width),
    bottom: middles_before(patch.bottom + tolerance, design.height),
  }
}

// Of a line of `size` pixels, returns how many have their middles before `edge`.
fn middles_before(edge: F64, size: Size) -> Size { (edge - 0.5).ceil().to_int_clamped(0, size) }

// From this column rightward and from this row down, `change` more blocks cover each pixel.
type Step { column: Size, row: Size, change: Int }

fn Block.steps(self) -> List<Step> {
  [
    Step { column: @left, row: @top, change: 1 },
    Step { column: @right, row: @top, change: -1 },
    Step { column: @left, row: @bottom, change: -1 },
    Step { column: @right, row: @bottom, change: 1 },
  ]
}

spec fn count_outside(design: Design, blocks: [Block], row: Int, end: Int) -> Int {
  range_list(0, end).count(column => {
    is_marked(design, column, row) and not blocks.any(block => block.holds(column, row))
  })
}

// Visits each pixel once. Painting each block would take far longer where many cards overlap.
fn marked_outside(design: Design, blocks: [Block]) -> Size {
  claim result
    == range_list(0, design.height).sum(row => count_outside(design, blocks, row, design.width))

  steps = blocks.flat_map(block => block.steps()).sorted_by(step => step.row)

  // For each pixel of the row, this is how many more blocks cover it than the pixel to its left.
  var changes = List.filled(design.width + 1, 0)
  var taken = 0, count = 0
  for row in 0..design.height {
    invariant count
      == range_list(0, row).sum(done => count_outside(design, blocks, done, design.width))
    invariant 0 <= taken <= steps.size and every step in steps[..taken] { step.row <= row }
    invariant every column, change in changes { change == change_at(steps[..taken], column) }

    while taken < steps.size and steps[taken].row <= row {
      changes[steps[taken].column] += steps[taken].change
      taken += 1
    }

    prove every index, step in steps { (index < taken) == (step.row <= row) }
    spec above = count
    var depth = 0
    for column, pixel in design.row(row) {
      invariant depth == change_before(steps[..taken], column)
      invariant count == above + count_outside(design, blocks, row, column)

      depth += changes[column]
      proof one_more_column(steps[..taken], column)
      prove depth == blocks.count(block => block.holds(column, row)) by {
        taken_steps_reach_row(steps, taken, column, row)
        depth_counts_blocks(blocks, column, row)
        prove depth_at(steps, column, row)
          == depth_at(blocks.flat_map(block => block.steps()), column, row)
      }

      prove pixel.is_lettering == is_marked(design, column, row)
      if pixel.is_lettering and depth == 0 { count += 1 }
    }
  }

  count
}
