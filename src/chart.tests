import ./controller_model { Lamp, Model }
import ./plan_text
import ./samples { mill_road, mill_road_with }

test "amber from the end of a cycle shows at its start" {
  expect draw(plan_text.parse(mill_road).junction, Cycle.steady(0)) == """
    Plan night, cycle 40 s
    second  0         10        20        30
    stage         main                      cross     green
    north   ······██████████████████▒▒▒·············  6-24
    south   ······██████████████████▒▒▒·············  6-24
    turn    ········································  never
    side    ▒▒▒·····························████████  32-40
    walk    ······██████████████████░░░░············  6-24

    """
}

test "a change shows the end of the old plan" {
  expect draw(plan_text.parse(mill_road).junction, Cycle { previous: 2, plan: 0 }) == """
    Change from peak to night
    second  -10        0         10        20        30
    stage                    main                      cross     green
    north   ██████████│████████████████████████▒▒▒·············  0-24
    south   ██████████│████████████████████████▒▒▒·············  0-24
    turn    ··········│········································  never
    side    ··········│································████████  32-40
    walk    ██████████│████████████████████████░░░░············  0-24

    """
}

test "wide names line up, and a long one is cut to fit its stage" {
  text = """
    junction test
    movement 北 traffic amber 1
    stage 北北北北 北
    stage pause
    plan p cycle 9
    step 北北北北 clearance 0 green 6
    step pause clearance 0 green 1
    step pause clearance 0 green 2
    """
  expect draw(plan_text.parse(text).junction, Cycle.steady(0)) == """
    Plan p, cycle 9 s
    second  0
    stage   北北…  pause  green
    北      ██████▒··     0-6

    """
}

test "a change shows enough of the old plan for the longest clearance, in either direction" {
  text = mill_road_with("8 back 6", each("20 back 6", "8 back 20"))
  lines = draw(plan_text.parse(text).junction, Cycle { previous: 0, plan: 1 }).lines()
  expect lines[1].starts_with("second  -30       -20       -10        0         10")
  expect lines[7].starts_with("walk    ██████████████░░░░············│······█")
}

expect legend() == "█ green  ▒ amber  ░ flashing  · red"

table symbol_of(lamp: Lamp) -> Str {
  :green    => "█"
  :amber    => "▒"
  :flashing => "░"
  :red      => "·"
}

fn drawn(lamps: [Lamp]) -> Text { lamps.map(lamp => symbol_of(lamp)).join("") }

fn listed_greens(lamps: [Lamp]) -> Text {
  var text = ""
  for second in 0..=lamps.size {
    (was_green, is_green) = (lamps.get(second - 1) == :green, lamps.get(second) == :green)
    if is_green and not was_green { text.add(" {second}") }
    if was_green and not is_green { text.add("-{second}") }
  }

  if text.is_empty() { "never" } else { text.trim() }
}

// The model's stages have names of one digit, and a name is left out if it would touch the next.
fn stage_row(starts: [Int?]) -> Text {
  List
    .filled_by(starts.size, second => {
      is_crowded = starts.get(second + 1) is some(some(_))
      if starts[second] is some(stage) and not is_crowded { "{stage}" } else { " " }
    })
    .join("")
}

// Returns a chart's lines, without its title. The model's clearances are all under 10 s.
fn expected_rows(model: Model, cycle: Cycle) -> List<Text> {
  film = model.film(cycle.previous, cycle.plan)
  starts = model.stage_starts(cycle.plan)
  is_change = cycle.previous != cycle.plan
  var ruler = if is_change { "-10".pad_end(11) } else { "" }
  for second in 0..starts.size by 10 { ruler.add("{second}".pad_end(10)) }
  stages = " ".repeat(if is_change { 11 } else { 0 }) + stage_row(starts)

  // The last tick may stick out past the cycle.
  overhang = " ".repeat(max(ruler.trim_end().size - stages.size, 0))
  var rows: List<Text> = ["second  {ruler.trim_end()}", "stage   {stages}{overhang}  green"]
  for movement, lamps in film.lamps {
    (earlier, shown) = (lamps[..film.start], lamps[film.start..])
    lead_in: Text = if is_change { "{drawn(earlier.last_items(10))}│" } else { "" }
    rows.push("{movement}       {lead_in}{drawn(shown)}{overhang}  {listed_greens(shown)}")
  }

  rows
}

test "a chart has the lights that a simulated controller shows, in each plan and at each change" {
  set_time_limit(120s)
  cycle = Cycle { previous: each(0..3), plan: each(0..3) }
  for seed in 0..200 {
    model = if seed % 2 == 0 { Model.random(seed) } else { Model.hurried(seed) }
    chart = draw(plan_text.parse(model.plan_text()).junction, cycle)
    expect chart.lines()[1..].join("\n") == expected_rows(model, cycle).join("\n")
  }
}
