import ./plan_text

// Each plan has a step for each letter: G for a second of green, . for a second without it, and c
// for a second of clearance and then a second of green.
fn junction_of(stated: Str, plans: [Str]) -> Junction {
  var text = "junction test\nmovement a traffic amber 0 {stated}\nstage go a\nstage stop\n"
  for row, letters in plans {
    text.add("plan {row} cycle {letters.size + letters.count("c")}\n")
    for letter in letters.bytes {
      text.add(match letter {
        'G' => "step go clearance 0 green 1\n"
        'c' => "step go clearance 1 green 1\n"
        else => "step stop clearance 0 green 1\n"
      })
    }
  }

  plan_text.parse(text).junction
}

fn described(junction: Junction, cycle: Cycle, found: [Lapse]) -> Text {
  found
    .map(lapse => {
      what = lapse.span.map(span => "{span.seconds} s until {span.end}") else "never"
      "{what}, {lapse.entry(junction, cycle)}"
    })
    .join("; ")
}

fn alone(stated: Str, plan: Str) -> Text {
  (junction, cycle) = (junction_of(stated, [plan]), Cycle.steady(0))
  described(junction, cycle, lapses(cycle, checks_of(junction)))
}

test "exactly the limit passes, and a second past it doesn't" {
  expect alone("min-green 2 max-wait 3", ".GG..") == ""
  expect alone("max-wait 2 min-green 3", ".GG..")
    == "2 s until 3, step(0, 2); 3 s until 1, step(0, 1)"
}

test "a green includes the clearances that it stays green through, even across the cycle's end" {
  expect alone("min-green 9", ".cc.") == "3 s until 5, step(0, 2)"
  expect alone("min-green 9", "c.G") == "3 s until 2, step(0, 0)"
}

test "a green that never ends passes, and only a longest wait needs a green at all" {
  expect alone("min-green 255 max-wait 1", "cG") == ""
  expect alone("min-green 255", "..") == ""
  expect alone("max-wait 255", "..") == "never, plan(0)"
}

test "just the worst is reported, and of equals the one that ends at the lowest second" {
  expect alone("min-green 9", ".GG.G") == "1 s until 5, step(0, 4)"
  expect alone("min-green 9", ".G.G") == "1 s until 2, step(0, 1)"
  expect alone("max-wait 1", "G...G..") == "3 s until 4, step(0, 4)"
  expect alone("max-wait 1", "G..G..") == "2 s until 0, step(0, 0)"
}
