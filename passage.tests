import random
import ./grid { Sounding }
import ./model

const old_before = Date { year: 2022, month: 1, day: 1 }

data Voyage { depths: Grid, width_cm: Int, entrance: Cell, berth: Cell }

fn random_voyage(seed: Int) -> Voyage {
  var rng = random.new(u64(seed))
  depths = model.random_grid(edit rng)
  width_cm = model.random_width(edit rng)
  entrance = random_end(edit rng, depths, width_cm)
  berth = random_end(edit rng, depths, width_cm)
  Voyage { depths, width_cm, entrance, berth }
}

// Usually picks a cell where the vessel fits, or few voyages would get as far as a search.
fn random_end(edit rng: random.Rng, depths: Grid, width_cm: Int) -> Cell {
  cells = model.cells_around(depths).filter(cell => depths.has(cell))
  roomy = cells.filter(cell => {
    under = model.cells_under(depths, width_cm, F64(2 * cell.column + 1), F64(2 * cell.row + 1))
    model.shallowest(depths, under) is not none
  })

  choices = if roomy.is_empty() or rng.below(10) == 0 { cells } else { roomy }
  choices[rng.below(choices.size)]
}

fn Voyage.answer(self) -> Answer {
  find_all(@depths, Footprint(@width_cm, model.cell_cm), @entrance, [@berth], old_before)[0]
}

// The cells under the vessel all along a move, where the library only looks at its ends.
fn Voyage.swept(self, from: Waypoint, to: Waypoint) -> List<Cell> {
  [0.0, 0.25, 0.5, 0.75, 1.0].flat_map(part => {
    x = F64(from.x) + part * F64(to.x - from.x)
    y = F64(from.y) + part * F64(to.y - from.y)
    model.cells_under(@depths, @width_cm, x, y)
  })
}

const steps = [(2, 0), (-2, 0), (0, 2), (0, -2), (1, 1), (1, -1), (-1, 1), (-1, -1)]

fn Voyage.fits_at(self, cell: Cell) -> Bool {
  model.shallowest(@depths, @swept(center_of(cell), center_of(cell))) is not none
}

fn Voyage.has_route(self, depth: Int) -> Bool {
  start = center_of(@entrance)
  var seen = Set<Waypoint>(), moves: List<(Waypoint, Waypoint)> = [(start, start)]
  while moves.pop() is some((from, to)) {
    if seen.has(to) { continue }
    least = model.shallowest(@depths, @swept(from, to)) else continue
    if least < depth { continue }
    seen.add(to)
    for (x, y) in steps { moves.push((to, Waypoint { x: to.x + x, y: to.y + y })) }
  }

  seen.has(center_of(@berth))
}

fn Voyage.expect_right(self, found: Passage) {
  route = found.route
  expect route.first() == center_of(@entrance) and route.last() == center_of(@berth)
  var under = @swept(route[0], route[0])
  for i in 1..route.size {
    expect steps.has((route[i].x - route[i - 1].x, route[i].y - route[i - 1].y))
    under.append(@swept(route[i - 1], route[i]))
  }

  expect model.shallowest(@depths, under) == found.depth_cm
  expect not @has_route(found.depth_cm + 1)
  expect under.has(found.limiting_cell)
  expect @depths.at(found.limiting_cell)?.depth_cm == found.depth_cm

  relied_on = [2020, 2021].filter(id => under.any(cell => @depths.at(cell)?.survey_id == id))
  expect found.old_surveys.map(survey => survey.id) == relied_on
  expect found.old_surveys.all(survey => survey.date.year == survey.id)
}

test "answers in random harbors agree with the model" {
  set_time_limit(120s)
  var kinds = Set<Text>()
  for seed in 0..1500 {
    voyage = random_voyage(seed)
    match voyage.answer() {
      :found(found) => {
        voyage.expect_right(found)
        kinds.add("found")
      }
      :entrance_blocked => {
        expect not voyage.fits_at(voyage.entrance)
        kinds.add("entrance_blocked")
      }
      :berth_blocked => {
        expect voyage.fits_at(voyage.entrance) and not voyage.fits_at(voyage.berth)
        kinds.add("berth_blocked")
      }
      :unreachable => {
        expect voyage.fits_at(voyage.entrance) and voyage.fits_at(voyage.berth)
        expect not voyage.has_route(Int.min_value())
        kinds.add("unreachable")
      }
    }
  }

  expect kinds.size == 4
}

fn Voyage.depth(self) -> i32 {
  if @answer() is :found(found) { found.depth_cm } else { impassable }
}

test "a wider vessel never gets more water, and the way out is as deep as the way in" (
  seed: u32,
  extra_cm: u8,
) {
  voyage = random_voyage(seed)
  expect Voyage { ..voyage, width_cm: voyage.width_cm + extra_cm }.depth() <= voyage.depth()
  expect Voyage { ..voyage, entrance: voyage.berth, berth: voyage.entrance }.depth()
    == voyage.depth()
}

test "a berth gets the same answer alone as with others" (seed: u32) {
  voyage = random_voyage(seed)
  berths =
    model.cells_around(voyage.depths).filter(cell => voyage.depths.has(cell)) + [voyage.berth]
  vessel = Footprint(voyage.width_cm, model.cell_cm)
  together = find_all(voyage.depths, vessel, voyage.entrance, berths, old_before)
  expect together == berths.map(berth => Voyage { ..voyage, berth }.answer())
}

// Each berth's searches run in the memory that the one before left, on both sides of the land.
test "berths round a bay get the model's answers, alone or with others" (seed: u32) {
  var rng = random.new(seed)
  var depths = model.random_patches(edit rng)
  date = Date { year: 2021, month: 1, day: 1 }
  for column in i32(0)..60 {
    depth_cm = i32(rng.below(60) + if rng.below(4) == 0 { 0 } else { 60 })
    depths.offer(Cell { column, row: 4 }, Sounding { survey_id: 2021, date, depth_cm })
  }

  water = model.cells_around(depths).filter(cell => depths.at(cell) is not none)
  berths = List.filled_by(8, _ => water[rng.below(water.size)])
  voyage = Voyage { depths, width_cm: model.cell_cm, entrance: berths[0], berth: berths[0] }
  together =
    find_all(depths, Footprint(voyage.width_cm, model.cell_cm), voyage.entrance, berths, old_before)
  expect together == berths.map(berth => Voyage { ..voyage, berth }.answer())
  if together[7] is :found(found) { Voyage { ..voyage, berth: berths[7] }.expect_right(found) }
}
