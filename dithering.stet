// Decides the order in which seats that tie get a scarce color.

import ./projection { Patch }

// Gives neighbors very different turns, so that a shortage is spread thinly over a flat area and
// doesn't show as a band. This is ordered dithering. It counts seats and not distances, since some
// spacing of the seats would fall in step with any fixed grid.
pub fn turns_of(patches: [Patch]) -> List<u32> {
  claim result.size == patches.size

  // These are 0.6180 and 0.1716 of the way around a u32. The first is the golden ratio, which gives
  // any stretch of a line its share. The second was chosen by trial to stagger the lines.
  step_across: u32 = 0x9e37_79b9
  step_down: u32 = 0x2bec_3330

  var turns = List<u32>.filled(patches.size, 0)
  for down, line in lines_of(patches) {
    for across, seat in line {
      turns[seat] = u32.wrap(across) *% step_across +% u32.wrap(down) *% step_down
    }
  }

  turns
}

// Sorts the seats into level lines as they're seen, from the top, and each line from the left.
fn lines_of(patches: [Patch]) -> List<List<Size>> {
  if patches.is_empty() { return [] }

  // A line is about as deep as the seats are apart, whatever the size of the cards. It's a little
  // less, so that rounding can't join two rows of a square grid.
  bounds = projection.bounds_of(patches)
  area = (bounds.right - bounds.left) * (bounds.bottom - bounds.top)
  depth = 0.9 * (area / F64(patches.size)).sqrt()

  seats = List<Size>.filled_by(patches.size, seat => seat)
  var lines = List<List<Size>>()
  for seat in seats.sorted_by(seat => patches[seat].top) {
    if lines.last() is not some(line) or patches[seat].top > patches[line[0]].top + depth {
      lines.push([])
    }

    lines[lines.size - 1].push(seat)
  }

  for edit line in lines { line.sort_by(seat => patches[seat].left) }
  lines
}
