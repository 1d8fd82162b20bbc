import ./plan_text
import ./samples { mill_road }

test "amber from the end of a cycle shows at its start" {
  expect draw(plan_text.parse(mill_road).junction, Cycle.steady(0)) == """
    Plan night, cycle 40 s
    second  0         10        20        30
    stage         main                      cross     green
    north   ······██████████████████▒▒▒·············  6-24
    south   ······██████████████████▒▒▒·············  6-24
    turn    ········································  never
    side    ▒▒▒·····························████████  32-40
    walk    ······██████████████████░░░░············  6-24

    """
}

test "a change shows the end of the old plan" {
  expect draw(plan_text.parse(mill_road).junction, Cycle { previous: 2, plan: 0 }) == """
    Change from peak to night
    second  -10        0         10        20        30
    stage                    main                      cross     green
    north   ██████████│████████████████████████▒▒▒·············  0-24
    south   ██████████│████████████████████████▒▒▒·············  0-24
    turn    ··········│········································  never
    side    ··········│································████████  32-40
    walk    ██████████│████████████████████████░░░░············  0-24

    """
}

test "wide names line up, and a long one is cut to fit its stage" {
  text = """
    junction test
    movement 北 traffic amber 1
    stage 北北北北 北
    stage pause
    plan p cycle 9
    step 北北北北 clearance 0 green 6
    step pause clearance 0 green 1
    step pause clearance 0 green 2
    """
  expect draw(plan_text.parse(text).junction, Cycle.steady(0)) == """
    Plan p, cycle 9 s
    second  0
    stage   北北…  pause  green
    北      ██████▒··     0-6

    """
}
