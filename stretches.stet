// Where a chart's surveyed water is, so that work on each cell can skip the land.

import ./footprint { Span }
import ./grid { Grid, Positive, impassable }
import ./lattice { Field, Waypoint }

// Each row's spans of columns, from left to right. They may take in a few impassable cells too.
pub type Stretches { pub readonly columns: Positive, pub readonly rows: List<List<Span>> }
  claim every spans in @rows { are_apart(spans, @columns) }

// Finds the water among these depths, which are by row and then column.
pub fn Stretches.new(columns: Positive, cells: [List<i32>]) -> Stretches {
  proved require every line in cells { line.size == columns }

  claim result.columns == columns and result.rows.size == cells.size
  claim every row, line in cells {
    every column, depth in line { depth == impassable or result.has(column, row) }
  }

  Stretches { columns, rows: cells.map(line => spans_of(line)) }
}

pub spec fn Stretches.has(self, column: Int, row: Int) -> Bool {
  0 <= row < @rows.size and is_in(@rows[row], column)
}

// The chart is of the same size, and is unsurveyed outside the stretches.
pub spec fn Stretches.covers_chart(self, depths: Grid) -> Bool {
  @columns == depths.columns and @rows.size == depths.rows and every column: Int {
    every row: Int { depths.depth(column, row) == impassable or @has(column, row) }
  }
}

// Outside the stretches, the field has just this value.
pub spec fn Stretches.covers_field<T: Plain + Equal>(self, field: Field<T>, value: T) -> Bool {
  field.outside == value
    and every point: Waypoint { field.at(point) == value or @has(point.x / 2, point.y / 2) }
}

pub spec fn is_in(spans: [Span], column: Int) -> Bool {
  any span in spans { span.start <= column < span.end }
}

pub spec fn are_apart(spans: [Span], columns: Int) -> Bool {
  every j, span in spans {
    0 <= span.start < span.end <= columns and every i in 0..j { spans[i].end < span.start }
  }
}

// It's quicker to work through fewer impassable cells than this than to start another stretch.
const least_gap = 16

fn spans_of(line: [i32]) -> List<Span> {
  claim are_apart(result, line.size)
  claim every column, depth in line { depth == impassable or is_in(result, column) }

  var spans = List<Span>(), start = 0, end = 0
  for column, depth in line {
    // The latest span, from `start` to `end`, isn't listed until it's complete.
    invariant 0 <= start <= end <= column and are_apart(spans, max(0, start - 1))

    if depth == impassable { continue }
    if column - end >= least_gap {
      if start < end { spans.push(Span { start, end }) }
      start = column
    }

    end = column + 1
  }

  if start < end { spans.push(Span { start, end }) }
  spans
}
