// Finds the passages through random harbors, after random adds, corrections and withdrawals, and
// compares them with the plain model.

import random
import ../grid { Cell }
import ../passage { Answer, Passage }
import ./plain { Point, center }
import ./random_cases { Model, random_case }

fn Model.expect_right(self, answer: Answer, goal: Point) {
  match answer {
    :entrance_blocked => expect not @depths.has(@start)
    :berth_blocked => expect @depths.has(@start) and not @depths.has(goal)
    :unreachable => {
      expect @depths.has(@start) and @depths.has(goal)
      expect not plain.distances(@depths, @start, Int.min_value()).has(goal)
    }
    :found(found) => {
      route = found.route.map(point => (point.x, point.y))
      expect route.first() == @start and route.last() == goal
      expect route.map(point => @depths[point]).min() == Int(found.depth_cm)
      @expect_shortest(route, found.depth_cm)
      @expect_limit(route, found)
      @expect_old_surveys(route, found.old_surveys)
    }
  }
}

fn Model.expect_shortest(self, route: [Point], depth: Int) {
  distances = plain.distances(@depths, @start, depth)
  for i in 1..route.size {
    (from, to) = (route[i - 1], route[i])
    step = (to.0 - from.0, to.1 - from.1)
    expect plain.steps.has(step) and distances[to] == distances[from] + plain.length(step)

    // Followed back from the berth, it holds its course for as long as that costs no distance.
    onward = (from.0 - step.0, from.1 - step.1)
    if distances.get(onward) == distances[from] - plain.length(step) {
      expect route[i - 2] == onward
    }
  }
}

fn Model.expect_limit(self, route: [Point], found: Passage) {
  goal = route[route.size - 1]
  expect not plain.distances(@depths, @start, found.depth_cm + 1).has(goal)

  under = Set.of(route.flat_map(point => @waters.under(point))).keys()
  shallowest = under.filter(cell => @waters.shown[cell].depth_cm == found.depth_cm)
  index = shallowest.find(found.limiting_cell) else panic("the cell isn't one of the shallowest")
  expect @dredging_deepens(shallowest[index..], goal, found.depth_cm)
  expect not @dredging_deepens(shallowest[index + 1..], goal, found.depth_cm)
}

// Takes a centimeter off each of these cells, and looks for a route that's deeper than `depth`.
fn Model.dredging_deepens(self, cells: [Cell], goal: Point, depth: Int) -> Bool {
  var dredged = copy @waters
  for cell in cells { dredged.shown[cell].depth_cm += 1 }
  plain.distances(dredged.depths(), @start, depth + 1).has(goal)
}

// Returns the answers, once they've been compared.
fn compare_with_the_model(seed: u32) -> List<Answer> {
  var rng = random.new(seed)
  case = random_case(edit rng)
  answers = case.chart.passages(case.request, case.berths)
  expect answers.size == case.berths.size
  for i, berth in case.berths { case.model.expect_right(answers[i], center(berth)) }
  answers
}

test "after adds, corrections and withdrawals, each kind of answer agrees with the model" {
  set_time_limit(120s)
  var answers = List<Answer>()
  for seed in 0..150 { answers.append(compare_with_the_model(u32(seed))) }

  expect answers.has(:entrance_blocked)
    and answers.has(:berth_blocked)
    and answers.has(:unreachable)
  expect answers.count(answer => answer is :found(_)) > answers.size / 3
  expect answers.any(answer => answer is :found(found) and found.route.size > 80)
  expect answers.any(answer => answer is :found(found) and found.old_surveys.size > 2)
}

test "so do the answers after any other history" (seed: u32) {
  set_time_limit(120s)
  _ = compare_with_the_model(seed)
}
