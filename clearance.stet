// Works out the least depth under a vessel at every waypoint.

import ./footprint { Footprint, Span, span_around }
import ./grid { Grid, impassable }
import ./lattice { Field }

// A waypoint is `impassable` if its footprint covers a cell that's unsurveyed or off the chart.
pub fn least_depths(depths: Grid, vessel: Footprint) -> Field<i32> {
  // Plain numbers let the loops below use vector instructions.
  plain = depths.cells.map(line => line.map(held => held?.depth_cm else impassable))
  lines = List.filled_by(2 * depths.rows, y => least_along(plain, depths.columns, vessel, y))
  Field { lines, outside: impassable }
}

// Handles all the waypoints at one y together. The disc is cut into upright strips, one cell wide.
// Going inward from the rim, each strip is at least as tall as the last, so only its new rows have
// to be read. The work for a waypoint then grows with the disc's width, and not with its area.
fn least_along(plain: [List<i32>], columns: Size, vessel: Footprint, y: Size) -> List<i32> {
  var line = List.filled(columns, impassable)
  parity = y % 2
  rows = span_around(y, vessel.radius())
  strips_per_side = (vessel.radius() + parity) / 2 + 1

  // Only at these waypoints is the whole disc on the chart.
  start = strips_per_side - parity
  end = columns - strips_per_side + 1
  if rows.start < 0 or rows.end > plain.size or start >= end { return line }

  var least = List.filled(end - start, i32.max_value())
  var strips = List.filled(columns, i32.max_value())
  var rows_read = Span { start: y / 2, end: y / 2 }
  for offset in reverse 0..strips_per_side {
    rows_needed = span_around(y, vessel.half_chord(max(0, 2 * offset - parity)))
    for row in rows_needed.start..rows_read.start { lower(edit strips, plain[row]) }
    for row in rows_read.end..rows_needed.end { lower(edit strips, plain[row]) }
    rows_read = rows_needed

    lower(edit least, strips[start + offset..])
    lower(edit least, strips[start - offset - 1 + parity..])
  }

  line[start..end].copy_from(least)
  line
}

simd fn lower(edit least: [i32], others: [i32]) {
  require least.size <= others.size

  for i in 0..least.size { least[i] = min(least[i], others[i]) }
}
