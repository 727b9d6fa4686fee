import random
import ./model

fn waypoints(depths: Grid) -> List<Waypoint> {
  model.cells_around(depths).flat_map(cell => {
    [0, 1].map(half => Waypoint { x: 2 * cell.column + half, y: 2 * cell.row + half })
  })
}

test "the open waypoints, and the work of each move, agree with the model" (seed: u32) {
  var rng = random.new(seed)
  depths = model.random_grid(edit rng)
  width_cm = model.random_width(edit rng)
  depth_cm = i32([0, 1, 3, 50][rng.below(4)])
  var protected = List<Cell>()
  for _ in 0..rng.below(4) {
    protected.push(Cell {
      column: i32(rng.below(depths.columns)),
      row: i32(rng.below(depths.rows)),
    })
  }

  site = Site(Job { depths, vessel: Footprint(width_cm, model.cell_cm), depth_cm, protected })
  for from in waypoints(depths) {
    before = model.cells_under(depths, width_cm, F64(from.x), F64(from.y))
    expect site.is_open(from) == before.all(cell => {
      depths.at(cell) is some(shown) and (shown.depth_cm >= depth_cm or not protected.has(cell))
    })

    for move in Move.all {
      to = from.after(move)
      if not (site.is_open(from) and site.is_open(to)) { continue }
      met = model.cells_under(depths, width_cm, F64(to.x), F64(to.y))
        .filter(cell => not before.has(cell))
      soundings = met.filter_map(cell => depths.at(cell))
      expect site.work(from, move) == soundings.sum(shown => max(0, Int(depth_cm) - shown.depth_cm))
    }
  }
}
