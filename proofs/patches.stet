// Why patches that are grown one at a time are apart, and in order.

part of patches

spec fn touches_none(cell: Cell, ungrouped: Set<Cell>) -> Bool {
  every other: Cell {
    if ungrouped.has(other) { not touch(cell, other) }
  }
}

spec fn are_taken_once(patch: [Cell], ungrouped: Set<Cell>) -> Bool {
  patch.all_distinct(cell => cell) and every cell in patch { not ungrouped.has(cell) }
}

// The patch touches no ungrouped cell, and starts before them all.
spec fn is_finished(patch: [Cell], cells: [Cell], ungrouped: Set<Cell>) -> Bool {
  opaque
  (every cell in patch { touches_none(cell, ungrouped) }) and any j in 0..cells.size {
    patch.has(cells[j]) and every i in 0..=j { not ungrouped.has(cells[i]) }
  }
}

proof fn finished_comes_first(
  earlier: [Cell],
  patch: [Cell],
  cells: [Cell],
  before: Set<Cell>,
  after: Set<Cell>,
) {
  require is_finished(earlier, cells, before)
  require every cell: Cell { before.has(cell) == (after.has(cell) or patch.has(cell)) }
  claim are_apart(earlier, patch)
    and starts_before(earlier, patch, cells)
    and is_finished(earlier, cells, after)
}

proof fn grown_is_one_piece(order: List<Cell>, patch: [Cell]) {
  require grows_outward(order), every cell: Cell { order.has(cell) == patch.has(cell) }
  claim is_one_piece(patch)
}

pub proof fn a_piece_has_a_cell(patch: [Cell]) {
  require is_one_piece(patch)
  claim patch.size > 0
}
