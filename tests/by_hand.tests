// Helpers for tests whose harbors are written out by hand. Unless a test says otherwise, a cell is
// 1,000 cm on a side, the vessel is one cell wide, and a survey from before 2025 is old.

import ../dredging { DredgingAnswer, DredgingPlan }
import ../grid { Cell, Date }
import ../harbor { Chart, Request }
import ../passage { Answer, Passage }
import ../survey { Reading, Survey }

pub fn at(column: i32, row: i32) -> Cell { Cell { column, row } }

pub const may_2019 = Date { year: 2019, month: 5, day: 14 }
pub const march_2026 = Date { year: 2026, month: 3, day: 2 }
pub const november_2026 = Date { year: 2026, month: 11, day: 20 }

pub fn new_year(year: u16) -> Date { Date { year, month: 1, day: 1 } }

// Each row has depths in centimeters, and a dot for a cell that wasn't measured.
pub fn written(id: Int, date: Date, rows: [Str]) -> Survey {
  var readings = List<Reading>()
  for row, line in rows {
    for column, word in line.words().list() {
      depth = word.to_int() else continue
      readings.push(Reading { cell: at(i32(column), i32(row)), depth_cm: i32(depth) })
    }
  }

  Survey { id, date, readings }
}

// The rows are survey 1.
pub fn chart_of(rows: [Str], cell_cm: i32 = 1000, date: Date = march_2026) -> Chart {
  var chart = Chart.new(i32(rows[0].words().count()), i32(rows.size), cell_cm)
  chart.add(written(1, date, rows))
  chart
}

pub fn request_from(entrance: Cell, width_cm: i32 = 1000) -> Request {
  Request { entrance, width_cm, old_before: new_year(2025) }
}

pub data Trip { chart: Chart, entrance: Cell, berth: Cell, width_cm: i32 = 1000 }

pub fn Trip.request(self) -> Request { request_from(@entrance, @width_cm) }

pub fn Trip.ask_for_plan(self, depth_cm: i32, protected: [Cell] = []) -> DredgingAnswer {
  @chart.dredging_plans(@request(), [@berth], depth_cm, protected)[0]
}

pub fn Trip.plan(self, depth_cm: i32, protected: [Cell] = []) -> DredgingPlan {
  :found(plan) = @ask_for_plan(depth_cm, protected) else panic("there's no plan")
  plan
}

pub fn Trip.ask_for_passage(self) -> Answer { @chart.passages(@request(), [@berth])[0] }

pub fn Trip.passage(self) -> Passage {
  :found(found) = @ask_for_passage() else panic("there's no passage")
  found
}

pub const two_bars = "1400 1150 1400 1160 1100 1400"

pub fn around_an_island() -> Trip {
  chart =
    chart_of(["1400 1400  900 1400 1400", "1400    .    .    . 1400", "1400 1000 1000 1000 1400"])
  Trip { chart, entrance: at(0, 1), berth: at(4, 1) }
}
