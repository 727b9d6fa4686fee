// Groups cells into patches, in which they touch by a side or a corner.

import ./grid { Cell }

// Patches are in the order that their earliest cells have in `cells`. A patch's own cells are in
// order of row, and then of column.
pub fn group(cells: [Cell]) -> List<List<Cell>> {
  var patches = List<List<Cell>>(), ungrouped = Set.of(cells)
  for cell in cells {
    if not ungrouped.has(cell) { continue }
    patch = take_patch(cell, edit ungrouped)
    patches.push(patch.sorted_by(member => (member.row, member.column)))
  }

  patches
}

// Removes and returns the cells that are joined to `first`.
fn take_patch(first: Cell, edit ungrouped: Set<Cell>) -> List<Cell> {
  var patch: List<Cell> = [first], done = 0
  ungrouped.swap_remove(first)
  while done < patch.size {
    take_neighbors(patch[done], edit ungrouped, edit patch)
    done += 1
  }

  patch
}

fn take_neighbors(cell: Cell, edit ungrouped: Set<Cell>, edit patch: List<Cell>) {
  for neighbor in neighbors(cell) {
    if ungrouped.swap_remove(neighbor) { patch.push(neighbor) }
  }
}

fn neighbors(cell: Cell) -> [Cell; 8] {
  Cell { column, row } = cell
  [
    Cell { column: column - 1, row: row - 1 },
    Cell { column, row: row - 1 },
    Cell { column: column + 1, row: row - 1 },
    Cell { column: column - 1, row },
    Cell { column: column + 1, row },
    Cell { column: column - 1, row: row + 1 },
    Cell { column, row: row + 1 },
    Cell { column: column + 1, row: row + 1 },
  ]
}
