// Groups cells into patches, in which they touch by a side or a corner.

part proofs/patches

import ./footprint
import ./grid { Cell }

// Every cell is in one patch. Each patch is in one piece, and no two of them touch.
pub spec fn are_patches_of(patches: [List<Cell>], cells: [Cell]) -> Bool {
  (every cell: Cell {
    cells.has(cell) == any patch in patches { patch.has(cell) }
  })
    and (every patch in patches { is_one_piece(patch) and footprint.are_in_order(patch) })
    and every j in 0..patches.size {
      every i in 0..j {
        are_apart(patches[i], patches[j]) and starts_before(patches[i], patches[j], cells)
      }
    }
}

// A cell also touches itself.
pub spec fn touch(a: Cell, b: Cell) -> Bool {
  -1 <= a.column - b.column <= 1 and -1 <= a.row - b.row <= 1
}

pub spec fn are_apart(first: [Cell], second: [Cell]) -> Bool {
  opaque
  every a in first {
    every b in second { not touch(a, b) }
  }
}

pub spec fn is_one_piece(patch: [Cell]) -> Bool {
  opaque
  any order: List<Cell> {
    grows_outward(order) and every cell: Cell { order.has(cell) == patch.has(cell) }
  }
}

// There's a first cell, and each of the others touches an earlier one.
pub spec fn grows_outward(cells: [Cell]) -> Bool {
  opaque
  cells.size > 0 and every j in 1..cells.size {
    any i in 0..j { touch(cells[i], cells[j]) }
  }
}

// In `cells`, a cell of the first patch comes before all those of the second.
pub spec fn starts_before(first: [Cell], second: [Cell], cells: [Cell]) -> Bool {
  opaque
  any j in 0..cells.size {
    first.has(cells[j]) and every i in 0..=j { not second.has(cells[i]) }
  }
}

// Patches are in the order that their earliest cells have in `cells`. A patch's own cells are in
// order of row, and then of column.
pub fn group(cells: [Cell]) -> List<List<Cell>> {
  proved require every cell in cells { has_neighbors(cell) }

  claim never panics
  claim terminates
  claim are_patches_of(result, cells)

  var patches = List<List<Cell>>(), ungrouped = Set.of(cells)
  for done, cell in cells {
    invariant every other: Cell {
      cells.has(other) == (ungrouped.has(other) or any patch in patches { patch.has(other) })
    }

    invariant every i in 0..done { not ungrouped.has(cells[i]) }
    invariant every patch in patches { is_finished(patch, cells, ungrouped) }

    if not ungrouped.has(cell) { continue }
    spec before = ungrouped
    patch = take_patch(cell, edit ungrouped)
    prove every earlier in patches {
      are_apart(earlier, patch)
        and starts_before(earlier, patch, cells)
        and is_finished(earlier, cells, ungrouped)
    } by {
      finished_comes_first(earlier, patch, cells, before, ungrouped)
    }

    patches.push(patch)
  }

  patches
}

// Removes and returns the cells that are joined to `first`, in order of row and then of column.
fn take_patch(first: Cell, edit ungrouped: Set<Cell>) -> List<Cell> {
  proved require ungrouped.has(first),
    every cell: Cell {
      if ungrouped.has(cell) { has_neighbors(cell) }
    }

  claim never panics
  claim terminates
  claim result.has(first) and is_one_piece(result) and footprint.are_in_order(result)
  claim every cell: Cell {
    (old ungrouped).has(cell) == (ungrouped.has(cell) or result.has(cell))
  }

  claim every cell in result { touches_none(cell, ungrouped) }

  var patch: List<Cell> = [first], done = 0
  ungrouped.swap_remove(first)
  while done < patch.size {
    invariant every cell: Cell {
      (old ungrouped).has(cell) == (ungrouped.has(cell) or patch.has(cell))
    }

    // The cells that are done have had all their neighbors taken.
    invariant every i in 0..done { touches_none(patch[i], ungrouped) }
    decreases ungrouped.size + patch.size - done

    take_neighbors(patch[done], edit ungrouped, edit patch)
    done += 1
  }

  spec grown = patch
  patch.sort_by(cell => (cell.row, cell.column))
  proof grown_is_one_piece(grown, patch)
  patch
}

fn take_neighbors(cell: Cell, edit ungrouped: Set<Cell>, edit patch: List<Cell>) {
  proved require has_neighbors(cell),
    patch.has(cell),
    grows_outward(patch),
    are_taken_once(patch, ungrouped)

  claim never panics
  claim (old patch).is_prefix_of(patch)
    and grows_outward(patch)
    and are_taken_once(patch, ungrouped)
  claim ungrouped.size + patch.size == old ungrouped.size + old patch.size
  claim every other: Cell {
    (ungrouped.has(other) or patch.has(other))
      == ((old ungrouped).has(other) or (old patch).has(other))
  }

  claim every other: Cell {
    ungrouped.has(other) == ((old ungrouped).has(other) and not touch(cell, other))
  }

  around = neighbors(cell)
  for done, neighbor in around {
    invariant every other: Cell {
      ungrouped.has(other) == ((old ungrouped).has(other) and not around[..done].has(other))
    }

    if ungrouped.swap_remove(neighbor) { patch.push(neighbor) }
  }
}

// A Cell can hold the columns and rows on each side of this one.
pub spec fn has_neighbors(cell: Cell) -> Bool {
  i32.min_value() < min(cell.column, cell.row) and max(cell.column, cell.row) < i32.max_value()
}

fn neighbors(cell: Cell) -> [Cell; 8] {
  proved require has_neighbors(cell)

  claim never panics
  claim every other: Cell { result.has(other) == (other != cell and touch(cell, other)) }

  Cell { column, row } = cell
  [
    Cell { column: column - 1, row: row - 1 },
    Cell { column, row: row - 1 },
    Cell { column: column + 1, row: row - 1 },
    Cell { column: column - 1, row },
    Cell { column: column + 1, row },
    Cell { column: column - 1, row: row + 1 },
    Cell { column, row: row + 1 },
    Cell { column: column + 1, row: row + 1 },
  ]
}
