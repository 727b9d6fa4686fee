// Why taking the disc strip by strip gives its least depth.

part of clearance

spec fn is_right_line(line: [i32], bed: Bed, vessel: Footprint, y: Int) -> Bool {
  line.size == bed.columns
    and every i, depth in line { is_least_under(depth, bed, vessel, 2 * i + y % 2, y) }
}

// Each column has its least depth over these rows.
spec fn are_strips(strips: [i32], bed: Bed, rows: Span) -> Bool {
  strips.size == bed.columns and every column, depth in strips {
    (every row in rows.start..rows.end { depth <= bed.depth(column, row) })
      and (depth == i32.max_value()
        or any row in rows.start..rows.end { depth == bed.depth(column, row) })
  }
}

// Like `is_least_under`, for just the strips that are at least `across` from the center.
spec fn is_least_beyond(
  depth: i32,
  bed: Bed,
  vessel: Footprint,
  x: Int,
  y: Int,
  across: Int,
) -> Bool {
  opaque
  (depth == i32.max_value() or is_under(depth, bed, vessel, x, y)) and every column: Int {
    every row: Int {
      if vessel.covers(x, y, column, row) and gap(x, column) >= across {
        depth <= bed.depth(column, row)
      }
    }
  }
}

proof fn take_in_strips(
  bed: Bed,
  vessel: Footprint,
  x: Int,
  y: Size,
  strips: [i32],
  rows: Span,
  left: Size,
  right: Size,
  depth: i32,
) {
  require left <= right < strips.size, x == left + right + 1, right - left - 1 <= vessel.radius()
  require rows == span_around(y, vessel.half_chord(max(0, right - left - 1)))
  require are_strips(strips, bed, rows), is_least_beyond(depth, bed, vessel, x, y, right - left + 1)

  claim is_least_beyond(
    min(depth, min(strips[left], strips[right])),
    bed,
    vessel,
    x,
    y,
    right - left - 1,
  )
}

proof fn all_strips_make_the_disc(
  depth: i32,
  bed: Bed,
  vessel: Footprint,
  x: Size,
  y: Size,
  across: Int,
) {
  require across <= 0, is_least_beyond(depth, bed, vessel, x, y, across)
  claim is_least_under(depth, bed, vessel, x, y)

  prove vessel.covers(x, y, x / 2, y / 2) and depth <= bed.depth(x / 2, y / 2)
}

proof fn overhang_is_impassable(bed: Bed, vessel: Footprint, x: Int, y: Int) {
  require Int.min_value() <= min(x, y), max(x, y) <= Int.max_value()
  require min(min(x, 2 * bed.columns - x), min(y, 2 * bed.rows - y)) <= vessel.radius()
  claim is_least_under(impassable, bed, vessel, x, y)

  column = x.floor_div(2)
  row = y.floor_div(2)
  if min(x, 2 * bed.columns - x) <= vessel.radius() {
    outside = if x <= vessel.radius() { min(column, -1) } else { max(column, bed.columns) }
    footprint.covers_within_radius(vessel, x, y, outside, row)
  } else {
    outside = if y <= vessel.radius() { min(row, -1) } else { max(row, bed.rows) }
    footprint.covers_within_radius(vessel, x, y, column, outside)
  }
}
