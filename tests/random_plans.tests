// Plans the dredging of random harbors, and compares the plans with the plain model and with
// passages.

import random
import ../dredging { DredgingAnswer, DredgingPlan }
import ../grid { Cell, Date }
import ../passage { Answer }
import ../survey { Reading, Survey }
import ./plain { Cost, Dredger, Point, center }
import ./random_cases { Case, random_case }

fn expect_cheapest(route: [Point], dredger: Dredger, costs: Map<Point, Cost>) {
  for i in 1..route.size {
    (from, to) = (route[i - 1], route[i])
    step = (to.0 - from.0, to.1 - from.1)
    expect plain.steps.has(step) and dredger.cost_after(costs[from], from, step) == costs[to]

    // Followed back from the berth, it holds its course for as long as that costs nothing.
    onward = (from.0 - step.0, from.1 - step.1)
    if costs.get(onward) is some(cost) and dredger.cost_after(cost, onward, step) == costs[from] {
      expect route[i - 2] == onward
    }
  }
}

fn expect_shoals(plan: DredgingPlan, route: [Point], dredger: Dredger) {
  shoals = dredger.shoals(route)
  expect plan.shoals.map(shoal => shoal.cuts.map(cut => cut.cell)) == shoals
  expect plan.volume_m3 == dredger.volume_m3(shoals.flat_map(cells => cells))
  for i, shoal in plan.shoals {
    expect shoal.volume_m3 == dredger.volume_m3(shoals[i])
    for cut in shoal.cuts {
      expect cut.depth_cm == dredger.waters.shown[cut.cell].depth_cm
      expect cut.cut_cm == dredger.cut(cut.cell)
    }
  }
}

fn passage_after(plan: DredgingPlan, depth_cm: i32, case: Case, berth: Cell) -> Answer {
  var chart = copy case.chart
  cuts = plan.shoals.flat_map(shoal => shoal.cuts)
  readings = cuts.map(cut => Reading { cell: cut.cell, depth_cm })
  chart.add(Survey { id: 99, date: Date { year: 2030, month: 1, day: 1 }, readings })
  chart.passages(case.request, [berth])[0]
}

// Returns the answers, once they've been compared.
fn compare_with_the_model(seed: u32) -> List<DredgingAnswer> {
  var rng = random.new(seed)
  case = random_case(edit rng)
  depth_cm = i32(100 * (rng.below(6) - 1) + rng.below(2))
  rarity = [10, 60, 1000][rng.below(3)]
  protected = case.model.waters.shown.keys().filter(_ => rng.below(rarity) == 0)
  dredger = Dredger { waters: case.model.waters, depth_cm, protected }
  costs = dredger.costs(case.model.start)

  passages = case.chart.passages(case.request, case.berths)
  answers = case.chart.dredging_plans(case.request, case.berths, depth_cm, protected)
  expect answers.size == case.berths.size
  for i, berth in case.berths {
    expect case.chart.dredging_plans(case.request, [berth], depth_cm, protected) == [answers[i]]
    match answers[i] {
      :entrance_blocked => expect passages[i] is :entrance_blocked
      :berth_blocked => expect passages[i] is :berth_blocked
      :unreachable => expect passages[i] is :unreachable
      :protected => expect passages[i] is :found(_) and not costs.has(center(berth))
      :too_much => panic("these harbors don't hold that much")
      :found(plan) => {
        route = plan.route.map(point => (point.x, point.y))
        expect route.first() == case.model.start and route.last() == center(berth)
        expect costs.has(center(berth))
        expect_cheapest(route, dredger, costs)
        expect_shoals(plan, route, dredger)
        case.model.expect_old_surveys(route, plan.old_surveys)

        expect passages[i] is :found(now) and plan.shoals.is_empty() == (now.depth_cm >= depth_cm)
        expect passage_after(plan, depth_cm, case, berth) is :found(later)
          and later.depth_cm >= depth_cm
        expect plan.shoals.all(shoal => shoal.cuts.all(cut => not protected.has(cut.cell)))
      }
    }
  }

  answers
}

test "dredging plans of each kind agree with the model" {
  set_time_limit(120s)
  var answers = List<DredgingAnswer>()
  for seed in 0..150 { answers.append(compare_with_the_model(u32(seed))) }

  expect answers.has(:entrance_blocked) and answers.has(:berth_blocked)
  expect answers.has(:unreachable) and answers.has(:protected)
  expect answers.count(answer => answer is :found(_)) > answers.size / 3
  expect answers.any(answer => answer is :found(plan) and plan.shoals.is_empty())
  expect answers.any(answer => answer is :found(plan) and plan.shoals.size > 4)
}

test "so do the plans for any other harbor" (seed: u32) {
  set_time_limit(120s)
  _ = compare_with_the_model(seed)
}
