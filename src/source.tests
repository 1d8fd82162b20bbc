import ./junction { BitSet }

const here = Place.line(9)

fn traffic(name: Str) -> Movement { Movement { name, kind: :traffic, transition_seconds: 3 } }

fn small_draft() -> Draft {
  var draft = Draft.new(:line(1), "Mill Road")
  draft.add_movement(:line(2), traffic("north"))
  draft.add_movement(:line(3), traffic("east"))
  draft.add_conflict(:line(4), Conflict { first: 0, second: 1, forward: 5, back: 6 })
  draft.add_stage(:line(5), Stage { name: "main", movements: BitSet { bits: 1 } })
  draft.add_plan(:line(6), "day", 30)
  draft.add_step(:line(7), 0, Step { stage: 0, clearance: 5, green: 25 })
  draft
}

// Returns the message with which a change to the small draft is refused.
fn refusal(change: fn(edit Draft) fails Malformed) -> Text {
  {
    var draft = small_draft()
    change(edit draft)
    _ = draft.finish()
    "accepted"
  } catch e {
    e.message
  }
}

test "each entry remembers its place" {
  source = small_draft().finish()
  expect source.place(:movement(1)) == :line(3)
  expect source.place(:step(0, 0)) == :line(7)
}

test "a link has to lead to a row" {
  stage = Stage { name: "side", movements: BitSet { bits: 4 } }
  expect refusal((edit draft) => draft.add_stage(here, stage))
    == "it refers to movement 3, which doesn't exist"
  expect refusal((edit draft) => draft.add_step(here, 0, Step { stage: 1, clearance: 0, green: 1 }))
    == "it refers to stage 2, which doesn't exist"
  period = Period { schedule: 0, start: 0, end: 1, plan: 0 }
  expect refusal((edit draft) => draft.add_period(here, period))
    == "it refers to schedule 1, which doesn't exist"
}

test "a conflict is between two movements, and is stated once" {
  reversed = Conflict { first: 1, second: 0, forward: 1, back: 1 }
  expect refusal((edit draft) => draft.add_conflict(here, reversed))
    == "there's already a conflict between east and north"
  expect refusal((edit draft) => draft.add_conflict(here, Conflict { ..reversed, second: 1 }))
    == "a movement can't conflict with itself"
}

test "a name is one printable word" {
  name = each("", "a b", "a#b", "a\nb", "\u{1b}[2J")
  expect refusal((edit draft) => draft.add_movement(here, traffic(name)))
    == "a name can't be empty, or have a stray space, # or control character"
}

test "a name fits the file, and is used once in its table" {
  expect refusal((edit draft) => draft.add_movement(here, traffic("süd"))) == "accepted"
  expect refusal((edit draft) => draft.add_movement(here, traffic("n".repeat(255)))) == "accepted"
  expect refusal((edit draft) => draft.add_movement(here, traffic("n".repeat(256))))
    == "a name can't be longer than 255 bytes"
  expect refusal((edit draft) => draft.add_movement(here, traffic("east")))
    == "there's already a movement called east"
}

test "a table can't outgrow the file" {
  var draft = small_draft()
  for number in 2..32 { draft.add_movement(here, traffic("m{number}")) }
  expect draft.add_movement(here, traffic("extra")) fails Malformed {
    message: "a file has room for only 32 movements",
    ..,
  }

  for number in 1..256 { draft.add_plan(here, "p{number}", 60) }
  expect draft.add_plan(here, "extra", 60) fails Malformed {
    message: "a file has room for only 256 plans",
    ..,
  }
}

test "a plan needs a step" {
  expect refusal((edit draft) => draft.add_plan(here, "night", 40)) == "plan night has no steps"
}
