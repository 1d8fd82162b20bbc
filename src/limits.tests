import ./plan_text

// Each plan has a step for each letter: G for a second of green, . for a second without it, and c
// for a second of clearance and then a second of green.
fn junction_of(stated: Str, plans: [Str]) -> Junction {
  var text = "junction test\nmovement a traffic amber 0 {stated}\nstage go a\nstage stop\n"
  for row, letters in plans {
    text.add("plan {row} cycle {letters.size + letters.count("c")}\n")
    for letter in letters.bytes {
      text.add(match letter {
        'G' => "step go clearance 0 green 1\n"
        'c' => "step go clearance 1 green 1\n"
        else => "step stop clearance 0 green 1\n"
      })
    }
  }

  plan_text.parse(text).junction
}

fn described(junction: Junction, cycle: Cycle, found: [Lapse]) -> Text {
  found
    .map(lapse => {
      what = lapse.span.map(span => "{span.seconds} s until {span.end}") else "never"
      "{what}, {lapse.entry(junction, cycle)}"
    })
    .join("; ")
}

fn alone(stated: Str, plan: Str) -> Text {
  (junction, cycle) = (junction_of(stated, [plan]), Cycle.steady(0))
  described(junction, cycle, lapses(junction, cycle, checks_of(junction, [cycle])))
}

test "exactly the limit passes, and a second past it doesn't" {
  expect alone("min-green 2 max-wait 3", ".GG..") == ""
  expect alone("max-wait 2 min-green 3", ".GG..")
    == "2 s until 3, step(0, 2); 3 s until 1, step(0, 1)"
}

test "a green includes the clearances that it stays green through, even across the cycle's end" {
  expect alone("min-green 9", ".cc.") == "3 s until 5, step(0, 2)"
  expect alone("min-green 9", "c.G") == "3 s until 2, step(0, 0)"
}

test "a green that never ends passes, and only a longest wait needs a green at all" {
  expect alone("min-green 255 max-wait 1", "cG") == ""
  expect alone("min-green 255", "..") == ""
  expect alone("max-wait 255", "..") == "never, plan(0)"
}

test "just the worst is reported, and of equals the one that ends at the lowest second" {
  expect alone("min-green 9", ".GG.G") == "1 s until 5, step(0, 4)"
  expect alone("min-green 9", ".G.G") == "1 s until 2, step(0, 1)"
  expect alone("max-wait 1", "G...G..") == "3 s until 4, step(0, 4)"
  expect alone("max-wait 1", "G..G..") == "2 s until 0, step(0, 0)"
}

// Each plan can follow the one before it. Returns what's reported for the last of those changes.
fn last_change(stated: Str, plans: [Str]) -> Text {
  junction = junction_of(stated, plans)

  // In this order, it takes a pass for each change to follow a green through them all.
  changes = List.filled_by(plans.size - 1, row => Cycle { previous: row, plan: row + 1 }).reversed()
  described(junction, changes[0], lapses(junction, changes[0], checks_of(junction, changes)))
}

test "a change is only reported if it's worse than each of its plans" {
  expect last_change("max-wait 1", ["G..", ".G"]) == "3 s until 1, step(1, 1)"
  expect last_change("max-wait 1", [".G..", ".G"]) == ""
  expect last_change("max-wait 1", ["G..", ".G...G"]) == ""
  expect last_change("min-green 9", ["GG.G", ".GG"]) == "1 s until 0, step(1, 0)"
  expect last_change("min-green 9", [".G", ".GG"]) == ""
  expect last_change("min-green 9", ["GG.G", ".G"]) == ""
}

test "no wait is reported for a change to or from a plan that never serves the movement" {
  expect last_change("max-wait 1", ["G.", "..."]) == ""
  expect last_change("max-wait 1", ["G.", "...", ".G"]) == ""
  expect last_change("min-green 2 max-wait 1", ["G.G", "..."]) == "1 s until 0, step(1, 0)"
}

test "a green can span several plans that each run once" {
  expect last_change("min-green 7", ["GGGGGG.G", "c", "GGG", "."]) == "6 s until 0, step(3, 0)"
  expect last_change("min-green 6", ["GGGGGG.G", "c", "GGG", "."]) == ""
  expect last_change("min-green 7", [".", "c", "c", "G.GGGGGG"]) == "4 s until 1, step(3, 0)"
  expect last_change("min-green 255", ["G", "G", "."]) == ""
}

test "a wait is measured in full, even if it's longer than any limit" {
  red = ".".repeat(254)
  expect last_change("max-wait 255", ["G" + red, red + "G"]) == "508 s until 254, step(1, 254)"
}
