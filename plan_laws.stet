// What must hold between a dredging plan and the chart's other answers. Nothing calls these
// functions. They make the calls that a port would, so that a claim can compare the results.

part of harbor

pub spec fn is_cut(cell: Cell, plan: DredgingPlan) -> Bool {
  any shoal in plan.shoals {
    any cut in shoal.cuts { cut.cell == cell }
  }
}

// Once a newer survey shows just a plan's cells at the required depth, that berth's passage is at
// least that deep.
pub fn dredging_gives_the_depth(
  take chart: Chart,
  request: Request,
  berths: [Cell],
  depth_cm: i32,
  protected: [Cell],
  index: Size,
  survey: Survey,
) -> ProofOnly<Bool> {
  proved require index < berths.size

  claim if succeeds { result }

  spec before = chart
  :found(plan) =
    chart.dredging_plans(request, berths, depth_cm, protected)[index] else return proof_only(true)
  chart.add(survey)
  answer = chart.passages(request, berths)[index]

  proof if shows_the_cuts(survey, plan, depth_cm, before.depths) {
    dredged_passage_is_deep(
      before,
      chart,
      survey,
      request,
      berths[index],
      depth_cm,
      protected,
      plan,
      answer,
    )
  }

  proof_only(
    if shows_the_cuts(survey, plan, depth_cm, before.depths) {
      answer is :found(found) and found.depth_cm >= depth_cm
    }
  )
}

// The survey has just the plan's cells, at this depth, and is newer than those that govern them.
pub spec fn shows_the_cuts(
  survey: Survey,
  plan: DredgingPlan,
  depth_cm: i32,
  depths: Grid,
) -> Bool {
  opaque
  (every cell: Cell {
    is_cut(cell, plan) == any reading in survey.readings { reading.cell == cell }
  })
    and every reading in survey.readings {
      reading.depth_cm == depth_cm
        and if depths.at(reading.cell) is some(shown) {
          promises.is_before(shown.date, survey.date)
        }
    }
}

// A plan has no cuts exactly when the passage is already that deep, and they meet the same
// obstacles.
pub fn plans_agree_with_passages(
  chart: Chart,
  request: Request,
  berths: [Cell],
  depth_cm: i32,
  protected: [Cell],
  index: Size,
) -> Bool {
  proved require index < berths.size

  claim if succeeds { result }

  planned = chart.dredging_plans(request, berths, depth_cm, protected)[index]
  answer = chart.passages(request, berths)[index]
  proof answers_agree(
    chart.job(request, depth_cm, protected),
    chart.cell_cm,
    center_of(request.entrance),
    center_of(berths[index]),
    request.old_before,
    planned,
    answer,
  )

  has_no_cuts = planned is :found(plan) and plan.shoals.is_empty()
  is_deep_enough = answer is :found(found) and found.depth_cm >= depth_cm
  has_no_cuts == is_deep_enough and have_the_same_obstacle(planned, answer)
}

fn have_the_same_obstacle(planned: DredgingAnswer, answer: Answer) -> Bool {
  (planned is :entrance_blocked) == (answer is :entrance_blocked)
    and (planned is :berth_blocked) == (answer is :berth_blocked)
    and (planned is :unreachable) == (answer is :unreachable)
}

// No plan cuts a protected cell or crosses unsurveyed water.
pub fn plans_do_no_harm(
  chart: Chart,
  request: Request,
  berths: [Cell],
  depth_cm: i32,
  protected: [Cell],
  index: Size,
) -> ProofOnly<Bool> {
  proved require index < berths.size

  claim if succeeds { result }

  :found(plan) =
    chart.dredging_plans(request, berths, depth_cm, protected)[index] else return proof_only(true)
  spec job = chart.job(request, depth_cm, protected)
  proof cuts_are_those_needed(
    job,
    chart.cell_cm,
    center_of(request.entrance),
    center_of(berths[index]),
    request.old_before,
    plan,
  )
  proof_only(
    (every cell in protected { not is_cut(cell, plan) })
      and promises.keeps_depth(plan.route, chart.depths, job.vessel, promises.surveyed)
  )
}
