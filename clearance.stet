// Works out the least depth under a vessel at every waypoint.

part proofs/clearance

import ./footprint { Footprint, Span, gap, span_around }
import ./grid { Grid, impassable }
import ./lattice { Field, Waypoint }

// A waypoint is `impassable` if its footprint covers a cell that's unsurveyed or off the chart.
pub fn least_depths(depths: Grid, vessel: Footprint) -> Field<i32> {
  claim result.outside == impassable and are_least_depths(result, depths, vessel)

  // Plain numbers let the loops below use vector instructions.
  plain = depths.cells.map(line => line.map(held => held?.depth_cm else impassable))
  var lines = List<List<i32>>()
  for y in 0..2 * depths.rows {
    invariant lines.size == y
      and every done, line in lines { is_right_line(line, depths, vessel, done) }

    lines.push(least_along(depths, plain, vessel, y))
  }

  least = Field { lines, outside: impassable }
  prove every point: Waypoint {
    is_least_under(least.at(point), depths, vessel, point.x, point.y)
  } by {
    if not least.has(point) { overhang_is_impassable(depths, vessel, point.x, point.y) }
  }

  least
}

pub spec fn are_least_depths(least: Field<i32>, depths: Grid, vessel: Footprint) -> Bool {
  every point: Waypoint {
    is_least_under(least.at(point), depths, vessel, point.x, point.y)
  }
}

// `depth` is that of the shallowest cell under a vessel at (x, y).
pub spec fn is_least_under(depth: i32, depths: Grid, vessel: Footprint, x: Int, y: Int) -> Bool {
  is_under(depth, depths, vessel, x, y) and every column: Int {
    every row: Int {
      if vessel.covers(x, y, column, row) { depth <= depths.depth(column, row) }
    }
  }
}

pub spec fn is_under(depth: i32, depths: Grid, vessel: Footprint, x: Int, y: Int) -> Bool {
  any column: Int {
    any row: Int {
      vessel.covers(x, y, column, row) and depths.depth(column, row) == depth
    }
  }
}

// Handles all the waypoints at one y together. The disc is cut into upright strips, one cell wide.
// Going inward from the rim, each strip is at least as tall as the last, so only its new rows have
// to be read. The work for a waypoint then grows with the disc's width, and not with its area.
// `plain` has the same depths as the grid, and item i of the result is for x = 2 * i + y % 2.
fn least_along(depths: Grid, plain: [List<i32>], vessel: Footprint, y: Size) -> List<i32> {
  proved require is_copy_of(plain, depths)

  claim is_right_line(result, depths, vessel, y)

  parity = y % 2
  rows = span_around(y, vessel.radius())
  strips_per_side = (vessel.radius() + parity) / 2 + 1

  // Only at these waypoints is the whole disc on the chart.
  start = strips_per_side - parity
  end = if rows.start < 0 or rows.end > depths.rows {
    start
  } else {
    depths.columns - strips_per_side + 1
  }

  prove every i in 0..depths.columns {
    if not start <= i < end {
      is_least_under(impassable, depths, vessel, 2 * i + parity, y)
    }
  } by {
    overhang_is_impassable(depths, vessel, 2 * i + parity, y)
  }

  var line = List.filled(depths.columns, impassable)
  if start >= end { return line }

  var least = List.filled(end - start, i32.max_value())
  var strips = List.filled(depths.columns, i32.max_value())
  var rows_read = Span { start: y / 2, end: y / 2 }

  for offset in reverse 0..strips_per_side {
    // Each column has its least depth over the rows read so far.
    invariant are_strips(strips, depths, rows_read)

    // Each waypoint has the least depth of the outer strips that are done.
    invariant every i in 0..least.size {
      is_least_beyond(least[i], depths, vessel, 2 * (start + i) + parity, y, 2 * offset - parity)
    }

    across = max(0, 2 * offset - parity)
    rows_needed = span_around(y, vessel.half_chord(across))

    lengthen(edit strips, depths, plain, rows_read, rows_needed)
    rows_read = rows_needed

    spec before = least
    lower(edit least, strips[start + offset..])
    lower(edit least, strips[start - offset - 1 + parity..])
    prove every i in 0..least.size {
      is_least_beyond(least[i], depths, vessel, 2 * (start + i) + parity, y, 2 * offset - parity)
    } by {
      right = start + i + offset
      left = start + i - offset - 1 + parity
      take_in_strips(
        depths,
        vessel,
        2 * (start + i) + parity,
        y,
        strips,
        rows_read,
        left,
        right,
        before[i],
      )
    }
  }

  line[start..end].copy_from(least)
  prove every i in start..end { is_least_under(line[i], depths, vessel, 2 * i + parity, y) } by {
    all_strips_make_the_disc(least[i - start], depths, vessel, 2 * i + parity, y, -parity)
  }

  line
}

// Given the least depth of each column over some rows, extends that to more rows.
fn lengthen(edit strips: [i32], depths: Grid, plain: [List<i32>], from: Span, to: Span) {
  require 0 <= to.start <= from.start <= from.end <= to.end <= depths.rows
  proved require is_copy_of(plain, depths), are_strips(strips, depths, from)

  claim are_strips(strips, depths, to)

  for row in reverse to.start..from.start {
    invariant are_strips(strips, depths, Span { start: row, end: from.end })

    lower(edit strips, plain[row])
  }

  for row in from.end..to.end {
    invariant are_strips(strips, depths, Span { start: to.start, end: row })

    lower(edit strips, plain[row])
  }
}

simd fn lower(edit least: [i32], others: [i32]) {
  require least.size <= others.size

  claim every i in 0..least.size { least[i] == min((old least)[i], others[i]) }

  for i in 0..least.size { least[i] = min(least[i], others[i]) }
}
