fn breaking(plan: Size, seconds: Size) -> Effect {
  Effect { cycle: Cycle.steady(plan), seconds, is_unbroken: false }
}

fn unbroken(previous: Size, plan: Size, seconds: Size) -> Effect {
  Effect { cycle: Cycle { previous, plan }, seconds, is_unbroken: true }
}

test "the shortest chain wins, even if its cycles are listed backwards" {
  effects = [
    unbroken(2, 3, 10),
    unbroken(0, 2, 5),
    unbroken(1, 2, 5),
    breaking(0, 9),
    breaking(1, 4),
  ]
  expect shortest(4, effects)[3] == Streak { seconds: 19, plan: 1 }
}

test "a streak that's never broken, or is too long to matter, counts as the longest" {
  effects = [unbroken(0, 0, 1), breaking(1, 300), breaking(2, 254), unbroken(2, 3, 2)]
  expect shortest(4, effects).map(streak => streak.seconds) == [255, 255, 254, 255]
}
