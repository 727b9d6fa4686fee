// Works out the least depth under a vessel at every waypoint.

part proofs/clearance

import ./bed as beds { Bed }
import ./footprint { Footprint, Span, gap, span_around }
import ./grid { impassable }
import ./lattice { Field, Waypoint }
import ./stretches { Stretches }

// Fills in a blank field of any shape. A waypoint is `impassable` if its footprint covers a cell
// that's unsurveyed or off the chart.
pub fn least_depths(
  bed: Bed,
  water: Stretches,
  vessel: Footprint,
  take blank: Field<i32> = Field { lines: [], outside: impassable },
) -> Field<i32> {
  proved require bed.is_land_outside(water), blank.is_all(impassable)

  claim result.outside == impassable and are_least_depths(result, bed, vessel)

  var lines = blank.lines
  lines.truncate(2 * bed.rows)
  lines.grow_to(2 * bed.rows, [])
  for y in 0..2 * bed.rows { record_line(edit lines[y], bed, water, vessel, y) }

  least = Field { lines, outside: impassable }
  prove every point: Waypoint {
    is_least_under(least.at(point), bed, vessel, point.x, point.y)
  } by {
    lines_cover_the_waypoint(least, bed, vessel, point)
  }

  least
}

pub spec fn are_least_depths(least: Field<i32>, bed: Bed, vessel: Footprint) -> Bool {
  every point: Waypoint {
    is_least_under(least.at(point), bed, vessel, point.x, point.y)
  }
}

// `depth` is that of the shallowest cell under a vessel at (x, y).
pub spec fn is_least_under(depth: i32, bed: Bed, vessel: Footprint, x: Int, y: Int) -> Bool {
  is_under(depth, bed, vessel, x, y) and every column: Int {
    every row: Int {
      if vessel.covers(x, y, column, row) { depth <= bed.depth(column, row) }
    }
  }
}

pub spec fn is_under(depth: i32, bed: Bed, vessel: Footprint, x: Int, y: Int) -> Bool {
  any column: Int {
    any row: Int {
      vessel.covers(x, y, column, row) and bed.depth(column, row) == depth
    }
  }
}

// Item i of the line is for x = 2 * i + y % 2. It only grows as far as the vessel might fit.
fn record_line(edit line: List<i32>, bed: Bed, water: Stretches, vessel: Footprint, y: Size) {
  proved require bed.is_land_outside(water), y < 2 * bed.rows, is_blank(line)

  claim is_right_line(line, bed, vessel, y)

  // Over land, the blank line is right already.
  prove every i: Size { water.has(i, y / 2) or is_right_at(line, i, bed, vessel, y) } by {
    if not water.has(i, y / 2) { land_is_impassable(bed, vessel, 2 * i + y % 2, y) }
  }

  // By starting from the right, the line grows just once.
  spans = water.rows[y / 2]
  for left, stretch in reverse spans {
    invariant every i: Size {
      is_right_at(line, i, bed, vessel, y)
        or (depth_in(line, i) == impassable and stretches.is_in(spans[..left], i))
    }

    record_stretch(edit line, bed, stretch, vessel, y)
  }
}

// Handles a stretch's waypoints at one y together. The disc is cut into upright strips, one cell
// wide. Going inward from the rim, each strip is at least as tall as the last, so only its new rows
// have to be read. The work for a waypoint then grows with the disc's width, and not with its area.
fn record_stretch(edit line: List<i32>, bed: Bed, stretch: Span, vessel: Footprint, y: Size) {
  proved require y < 2 * bed.rows, is_between_land(stretch, bed, y / 2)

  // What it leaves alone is outside the stretch, or impassable.
  claim every i: Size {
    is_right_at(line, i, bed, vessel, y)
      or (depth_in(line, i) == depth_in(old line, i)
        and (not stretch.start <= i < stretch.end
          or is_least_under(impassable, bed, vessel, 2 * i + y % 2, y)))
  }

  parity = y % 2
  rows = span_around(y, vessel.radius())
  strips_per_side = (vessel.radius() + parity) / 2 + 1

  // Only at these waypoints is the whole disc on the chart, and between the stretch's ends.
  start = stretch.start + strips_per_side - parity
  end = if rows.start < 0 or rows.end > bed.rows {
    start
  } else {
    stretch.end - strips_per_side + 1
  }

  prove every i in stretch.start..stretch.end {
    if not start <= i < end { is_least_under(impassable, bed, vessel, 2 * i + parity, y) }
  } by {
    overhang_is_impassable(bed, stretch, vessel, 2 * i + parity, y)
  }

  if start >= end { return }

  var least = List.filled(end - start, i32.max_value())
  var strips = List.filled(stretch.end - stretch.start, i32.max_value())
  var rows_read = Span { start: y / 2, end: y / 2 }

  for offset in reverse 0..strips_per_side {
    // Each column has its least depth over the rows read so far.
    invariant are_strips(strips, bed, stretch, rows_read)

    // Each waypoint has the least depth of the outer strips that are done.
    invariant every i in 0..least.size {
      is_least_beyond(least[i], bed, vessel, 2 * (start + i) + parity, y, 2 * offset - parity)
    }

    across = max(0, 2 * offset - parity)
    rows_needed = span_around(y, vessel.half_chord(across))

    lengthen(edit strips, bed, stretch, rows_read, rows_needed)
    rows_read = rows_needed

    spec before = least
    lower(edit least, strips[strips_per_side - parity + offset..])
    lower(edit least, strips[strips_per_side - 1 - offset..])
    prove every i in 0..least.size {
      is_least_beyond(least[i], bed, vessel, 2 * (start + i) + parity, y, 2 * offset - parity)
    } by {
      right = start + i + offset
      left = start + i - offset - 1 + parity
      take_in_strips(
        bed,
        vessel,
        2 * (start + i) + parity,
        y,
        strips,
        stretch,
        rows_read,
        left,
        right,
        before[i],
      )
    }
  }

  line.grow_to(end, impassable)
  line[start..end].copy_from(least)
  prove every i in start..end { is_least_under(line[i], bed, vessel, 2 * i + parity, y) } by {
    all_strips_make_the_disc(least[i - start], bed, vessel, 2 * i + parity, y, -parity)
  }
}

// Given the least depth of each of these columns over some rows, extends that to more rows.
fn lengthen(edit strips: [i32], bed: Bed, columns: Span, from: Span, to: Span) {
  require 0 <= to.start <= from.start <= from.end <= to.end <= bed.rows
  proved require are_strips(strips, bed, columns, from)

  claim are_strips(strips, bed, columns, to)

  for row in reverse to.start..from.start {
    invariant are_strips(strips, bed, columns, Span { start: row, end: from.end })

    lower(edit strips, bed.cells[row][columns.start..])
  }

  for row in from.end..to.end { lower(edit strips, bed.cells[row][columns.start..]) }
}

simd fn lower(edit least: [i32], others: [i32]) {
  require least.size <= others.size

  claim every i in 0..least.size { least[i] == min((old least)[i], others[i]) }

  for i in 0..least.size { least[i] = min(least[i], others[i]) }
}
