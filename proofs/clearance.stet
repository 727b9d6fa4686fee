// Why taking the disc strip by strip gives its least depth.

part of clearance

// A line is impassable beyond its end.
spec fn depth_in(line: [i32], i: Int) -> i32 { line.get(i) else impassable }

spec fn is_blank(line: [i32]) -> Bool {
  every depth in line { depth == impassable }
}

spec fn is_right_at(line: [i32], i: Int, bed: Bed, vessel: Footprint, y: Int) -> Bool {
  is_least_under(depth_in(line, i), bed, vessel, 2 * i + y % 2, y)
}

spec fn is_right_line(line: [i32], bed: Bed, vessel: Footprint, y: Int) -> Bool {
  opaque
  every i: Size { is_right_at(line, i, bed, vessel, y) }
}

spec fn is_between_land(stretch: Span, bed: Bed, row: Int) -> Bool {
  0 <= stretch.start < stretch.end <= bed.columns
    and bed.depth(stretch.start - 1, row) == impassable
    and bed.depth(stretch.end, row) == impassable
}

// Each of the columns has its least depth over these rows.
spec fn are_strips(strips: [i32], bed: Bed, columns: Span, rows: Span) -> Bool {
  0 <= columns.start
    and columns.start + strips.size == columns.end
    and columns.end <= bed.columns
    and every i, depth in strips {
      (every row in rows.start..rows.end { depth <= bed.depth(columns.start + i, row) })
        and (depth == i32.max_value()
          or any row in rows.start..rows.end { depth == bed.depth(columns.start + i, row) })
    }
}

// Like `is_least_under`, for just the strips that are at least `across` from the center.
spec fn is_least_beyond(
  depth: i32,
  bed: Bed,
  vessel: Footprint,
  x: Int,
  y: Int,
  across: Int,
) -> Bool {
  opaque
  (depth == i32.max_value() or is_under(depth, bed, vessel, x, y)) and every column: Int {
    every row: Int {
      if vessel.covers(x, y, column, row) and gap(x, column) >= across {
        depth <= bed.depth(column, row)
      }
    }
  }
}

proof fn take_in_strips(
  bed: Bed,
  vessel: Footprint,
  x: Int,
  y: Size,
  strips: [i32],
  columns: Span,
  rows: Span,
  left: Size,
  right: Size,
  depth: i32,
) {
  require columns.start <= left <= right < columns.end
  require x == left + right + 1, right - left - 1 <= vessel.radius()
  require rows == span_around(y, vessel.half_chord(max(0, right - left - 1)))
  require are_strips(strips, bed, columns, rows)
  require is_least_beyond(depth, bed, vessel, x, y, right - left + 1)

  claim is_least_beyond(
    min(depth, min(strips[left - columns.start], strips[right - columns.start])),
    bed,
    vessel,
    x,
    y,
    right - left - 1,
  )
}

proof fn all_strips_make_the_disc(
  depth: i32,
  bed: Bed,
  vessel: Footprint,
  x: Size,
  y: Size,
  across: Int,
) {
  require across <= 0, is_least_beyond(depth, bed, vessel, x, y, across)
  claim is_least_under(depth, bed, vessel, x, y)

  prove vessel.covers(x, y, x / 2, y / 2) and depth <= bed.depth(x / 2, y / 2)
}

proof fn lines_cover_the_waypoint(least: Field<i32>, bed: Bed, vessel: Footprint, point: Waypoint) {
  require least.outside == impassable, least.lines.size >= 2 * bed.rows
  require every y in 0..least.lines.size { is_right_line(least.lines[y], bed, vessel, y) }
  claim is_least_under(least.at(point), bed, vessel, point.x, point.y)

  if 0 <= point.x < 2 * bed.columns and 0 <= point.y < least.lines.size {
    // The waypoint's own line has its depth.
    prove is_right_at(least.lines[point.y], point.x / 2, bed, vessel, point.y)
  } else {
    land_is_impassable(bed, vessel, point.x, point.y)
  }
}

proof fn land_is_impassable(bed: Bed, vessel: Footprint, x: Int, y: Int) {
  require bed.depth(x.floor_div(2), y.floor_div(2)) == impassable
  claim is_least_under(impassable, bed, vessel, x, y)

  // A vessel covers the cell that its center is in.
  prove vessel.covers(x, y, x.floor_div(2), y.floor_div(2))
}

proof fn overhang_is_impassable(bed: Bed, stretch: Span, vessel: Footprint, x: Size, y: Size) {
  require is_between_land(stretch, bed, y / 2), stretch.start <= x / 2 < stretch.end

  spec across = min(x - 2 * stretch.start, 2 * stretch.end - x)

  require min(across, min(y, 2 * bed.rows - y)) <= vessel.radius()

  claim is_least_under(impassable, bed, vessel, x, y)

  if across <= vessel.radius() {
    // The disc reaches the land at the stretch's nearer end.
    outside = if across == x - 2 * stretch.start { stretch.start - 1 } else { stretch.end }
    footprint.covers_within_radius(vessel, x, y, outside, y / 2)
  } else {
    // It reaches over the top or the bottom of the chart.
    outside = if y <= vessel.radius() { -1 } else { max(y / 2, bed.rows) }
    footprint.covers_within_radius(vessel, x, y, x / 2, outside)
  }
}
