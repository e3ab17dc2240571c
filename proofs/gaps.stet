// Why adding up the steps, first down and then across, counts the blocks that cover a pixel.
part of gaps

// The total of the steps in one column.
spec fn change_at(steps: [Step], column: Int) -> Int {
  steps.sum(step => if step.column == column { step.change } else { 0 })
}

// The total of the steps that are left of a column.
spec fn change_before(steps: [Step], column: Int) -> Int {
  steps.sum(step => if step.column < column { step.change } else { 0 })
}

// The total of the steps that reach a pixel.
spec fn depth_at(steps: [Step], column: Int, row: Int) -> Int {
  steps.sum(step => if step.column <= column and step.row <= row { step.change } else { 0 })
}

proof fn one_more_column(steps: [Step], column: Int) {
  claim change_before(steps, column + 1) == change_before(steps, column) + change_at(steps, column)
}

proof fn taken_steps_reach_row(steps: [Step], taken: Int, column: Int, row: Int) {
  require 0 <= taken <= steps.size
  require every index, step in steps { (index < taken) == (step.row <= row) }
  claim change_before(steps[..taken], column + 1) == depth_at(steps, column, row)
}

proof fn depth_counts_blocks(blocks: [Block], column: Int, row: Int) {
  claim depth_at(blocks.flat_map(block => block.steps()), column, row)
    == blocks.count(block => block.holds(column, row))
}
