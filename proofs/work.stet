// Why the cuts along the vessel's leading edge add up to the work of a move.

part of work

spec fn is_bed_of(bed: Bed, job: Job) -> Bool {
  opaque
  every column: Int {
    every row: Int {
      bed.depth(column, row)
        == if job.may_cross(column, row) { job.depths.depth(column, row) } else { impassable }
    }
  }
}

spec fn is_least_of(least: Field<i32>, bed: Bed, vessel: Footprint) -> Bool {
  opaque
  clearance.are_least_depths(least, bed, vessel)
}

spec fn are_edges(edges: [List<Offset>], vessel: Footprint, parity: Int) -> Bool {
  edges.size == Move.all.size and every move: Move {
    vessel.is_leading_edge(edges[Int(move)], parity, parity, move)
  }
}

spec fn is_on_bed(bed: Bed, edge: [Offset], column: Int, row: Int) -> Bool {
  every offset in edge {
    0 <= column + offset.columns < bed.columns and 0 <= row + offset.rows < bed.rows
  }
}

spec fn edge_cut(bed: Bed, depth_cm: Int, edge: [Offset], column: Int, row: Int) -> Int {
  edge.sum(offset => max(0, depth_cm - bed.depth(column + offset.columns, row + offset.rows)))
}

pub proof fn fewer_cells_cut_no_more(job: Job, few: [Cell], many: [Cell]) {
  require few.all_distinct(cell => cell), every cell in few { many.has(cell) }
  decreases few.size
  claim job.total_cut(few) <= job.total_cut(many)

  if few.last() is some(last) and many.find(last) is some(index) {
    fewer_cells_cut_no_more(job, few[..few.size - 1], many.without(index))
  }
}

pub proof fn same_cells_same_cut(job: Job, a: [Cell], b: [Cell]) {
  require a.all_distinct(cell => cell), b.all_distinct(cell => cell)
  require every cell: Cell { a.has(cell) == b.has(cell) }
  claim job.total_cut(a) == job.total_cut(b)

  fewer_cells_cut_no_more(job, a, b)
  fewer_cells_cut_no_more(job, b, a)
}

proof fn deep_water_takes_no_work(site: Site, from: Waypoint, to: Waypoint) {
  require site.least.at(to) >= site.job.depth_cm
  claim site.job.work_at(to, from) == 0

  unfold site.job.work_at(to, from)
}

// The clamps only give this a value for offsets that lead off the chart.
spec fn cell_at(offset: Offset, from: Waypoint) -> Cell {
  Cell {
    column: i32(max(0, min(from.x / 2 + offset.columns, i32.max_value()))),
    row: i32(max(0, min(from.y / 2 + offset.rows, i32.max_value()))),
  }
}

proof fn edge_moves_with_the_vessel(vessel: Footprint, from: Waypoint, move: Move, offset: Offset) {
  require from.x >= 0, from.y >= 0

  spec column = from.x / 2 + offset.columns
  spec row = from.y / 2 + offset.rows
  claim vessel.meets(offset, from.x % 2, from.x % 2, move)
    == (vessel.covers(from.x + move.across, from.y + move.along, column, row)
      and not vessel.covers(from.x, from.y, column, row))
}

proof fn bed_has_the_cuts(bed: Bed, job: Job, edge: [Offset], from: Waypoint) {
  require is_bed_of(bed, job)
  require every offset in edge {
    job.may_cross(from.x / 2 + offset.columns, from.y / 2 + offset.rows)
  }

  claim job.total_cut(edge.map(offset => cell_at(offset, from)))
    == edge_cut(bed, job.depth_cm, edge, from.x / 2, from.y / 2)

  // The two sums agree term by term.
  prove every offset in edge {
    job.cut(cell_at(offset, from))
      == max(0, job.depth_cm - bed.depth(from.x / 2 + offset.columns, from.y / 2 + offset.rows))
  }
}

proof fn edge_has_the_work(site: Site, from: Waypoint, move: Move, edge: [Offset]) {
  require site.is_open(from), site.is_open(from.after(move))
  require site.job.vessel.is_leading_edge(edge, from.x % 2, from.x % 2, move)

  claim is_on_bed(site.bed, edge, from.x / 2, from.y / 2)
  claim edge_cut(site.bed, site.job.depth_cm, edge, from.x / 2, from.y / 2)
    == site.job.work_at(from.after(move), from)

  job = site.job
  to = from.after(move)
  prove every offset in edge {
    job.may_cross(from.x / 2 + offset.columns, from.y / 2 + offset.rows)
      and job.vessel.newly_covers(to, from, cell_at(offset, from))
  } by {
    edge_moves_with_the_vessel(job.vessel, from, move, offset)
    footprint.covers_within_radius(
      job.vessel,
      to.x,
      to.y,
      from.x / 2 + offset.columns,
      from.y / 2 + offset.rows,
    )
  }

  cells = edge.map(offset => cell_at(offset, from))
  prove every cell: Cell {
    if job.vessel.newly_covers(to, from, cell) { cells.has(cell) }
  } by {
    offset = Offset { columns: cell.column - from.x / 2, rows: cell.row - from.y / 2 }
    edge_moves_with_the_vessel(job.vessel, from, move, offset)
    prove edge.has(offset) and cell_at(offset, from) == cell
  }

  same_cells_same_cut(
    job,
    cells,
    job.depths.all_cells().filter(cell => job.vessel.newly_covers(to, from, cell)),
  )
  bed_has_the_cuts(site.bed, job, edge, from)
  unfold job.work_at(to, from)
}
