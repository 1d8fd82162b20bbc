import ./plan_text

const two_plans = """
  junction test
  movement a traffic amber 0
  movement b traffic amber 0
  movement c traffic amber 0
  stage ab a b
  stage bc b c
  stage c c
  plan one cycle 7
  step ab clearance 2 green 2
  step bc clearance 1 green 2
  plan two cycle 4
  step c clearance 2 green 1
  step ab clearance 0 green 1
  """

fn greens_in(cycle: Cycle) -> Text {
  junction = plan_text.parse(two_plans).junction
  expand(junction, cycle)
    .map(greens => greens.members().map(movement => junction.movements[movement].name).join(""))
    .join(",")
}

test "a movement stays green between two stages that have it, even across the cycle's end" {
  expect greens_in(Cycle.steady(0)) == "b,b,ab,ab,b,bc,bc"
  expect greens_in(Cycle.steady(1)) == ",,c,ab"
}

test "at a change, the first clearance follows the old plan's last stage" {
  expect greens_in(Cycle { previous: 0, plan: 1 }) == "c,c,c,ab"
  expect greens_in(Cycle { previous: 1, plan: 0 }) == "ab,ab,ab,ab,b,bc,bc"
}

expect green_starts(plan_text.parse(two_plans).junction.plans[0].steps) == [2, 5]
