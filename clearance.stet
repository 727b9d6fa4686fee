// Works out the least depth under a vessel at every waypoint.

part proofs/clearance

import ./bed as beds { Bed }
import ./footprint { Footprint, Span, gap, span_around }
import ./grid { impassable }
import ./lattice { Field, Waypoint }

// A waypoint is `impassable` if its footprint covers a cell that's unsurveyed or off the chart.
pub fn least_depths(bed: Bed, vessel: Footprint) -> Field<i32> {
  claim result.outside == impassable and are_least_depths(result, bed, vessel)

  var lines = List<List<i32>>()
  for y in 0..2 * bed.rows { lines.push(least_along(bed, vessel, y)) }

  least = Field { lines, outside: impassable }
  prove every point: Waypoint {
    is_least_under(least.at(point), bed, vessel, point.x, point.y)
  } by {
    if not least.has(point) { overhang_is_impassable(bed, vessel, point.x, point.y) }
  }

  least
}

pub spec fn are_least_depths(least: Field<i32>, bed: Bed, vessel: Footprint) -> Bool {
  every point: Waypoint {
    is_least_under(least.at(point), bed, vessel, point.x, point.y)
  }
}

// `depth` is that of the shallowest cell under a vessel at (x, y).
pub spec fn is_least_under(depth: i32, bed: Bed, vessel: Footprint, x: Int, y: Int) -> Bool {
  is_under(depth, bed, vessel, x, y) and every column: Int {
    every row: Int {
      if vessel.covers(x, y, column, row) { depth <= bed.depth(column, row) }
    }
  }
}

pub spec fn is_under(depth: i32, bed: Bed, vessel: Footprint, x: Int, y: Int) -> Bool {
  any column: Int {
    any row: Int {
      vessel.covers(x, y, column, row) and bed.depth(column, row) == depth
    }
  }
}

// Handles all the waypoints at one y together. The disc is cut into upright strips, one cell wide.
// Going inward from the rim, each strip is at least as tall as the last, so only its new rows have
// to be read. The work for a waypoint then grows with the disc's width, and not with its area.
// Item i of the result is for x = 2 * i + y % 2.
fn least_along(bed: Bed, vessel: Footprint, y: Size) -> List<i32> {
  claim is_right_line(result, bed, vessel, y)

  parity = y % 2
  rows = span_around(y, vessel.radius())
  strips_per_side = (vessel.radius() + parity) / 2 + 1

  // Only at these waypoints is the whole disc on the chart.
  start = strips_per_side - parity
  end = if rows.start < 0 or rows.end > bed.rows {
    start
  } else {
    bed.columns - strips_per_side + 1
  }

  prove every i in 0..bed.columns {
    if not start <= i < end { is_least_under(impassable, bed, vessel, 2 * i + parity, y) }
  } by {
    overhang_is_impassable(bed, vessel, 2 * i + parity, y)
  }

  var line = List.filled(bed.columns, impassable)
  if start >= end { return line }

  var least = List.filled(end - start, i32.max_value())
  var strips = List.filled(bed.columns, i32.max_value())
  var rows_read = Span { start: y / 2, end: y / 2 }

  for offset in reverse 0..strips_per_side {
    // Each column has its least depth over the rows read so far.
    invariant are_strips(strips, bed, rows_read)

    // Each waypoint has the least depth of the outer strips that are done.
    invariant every i in 0..least.size {
      is_least_beyond(least[i], bed, vessel, 2 * (start + i) + parity, y, 2 * offset - parity)
    }

    across = max(0, 2 * offset - parity)
    rows_needed = span_around(y, vessel.half_chord(across))

    lengthen(edit strips, bed, rows_read, rows_needed)
    rows_read = rows_needed

    spec before = least
    lower(edit least, strips[start + offset..])
    lower(edit least, strips[start - offset - 1 + parity..])
    prove every i in 0..least.size {
      is_least_beyond(least[i], bed, vessel, 2 * (start + i) + parity, y, 2 * offset - parity)
    } by {
      right = start + i + offset
      left = start + i - offset - 1 + parity
      take_in_strips(
        bed,
        vessel,
        2 * (start + i) + parity,
        y,
        strips,
        rows_read,
        left,
        right,
        before[i],
      )
    }
  }

  line[start..end].copy_from(least)
  prove every i in start..end { is_least_under(line[i], bed, vessel, 2 * i + parity, y) } by {
    all_strips_make_the_disc(least[i - start], bed, vessel, 2 * i + parity, y, -parity)
  }

  line
}

// Given the least depth of each column over some rows, extends that to more rows.
fn lengthen(edit strips: [i32], bed: Bed, from: Span, to: Span) {
  require 0 <= to.start <= from.start <= from.end <= to.end <= bed.rows
  proved require are_strips(strips, bed, from)

  claim are_strips(strips, bed, to)

  for row in reverse to.start..from.start {
    invariant are_strips(strips, bed, Span { start: row, end: from.end })

    lower(edit strips, bed.cells[row])
  }

  for row in from.end..to.end { lower(edit strips, bed.cells[row]) }
}

simd fn lower(edit least: [i32], others: [i32]) {
  require least.size <= others.size

  claim every i in 0..least.size { least[i] == min((old least)[i], others[i]) }

  for i in 0..least.size { least[i] = min(least[i], others[i]) }
}
