// Junctions that several modules' tests share.

pub const mill_road: Str = embed "../examples/mill-road.txt"
pub const unsafe_change: Str = embed "../examples/unsafe-change.txt"
pub const linking_plan: Str = embed "../examples/linking-plan.txt"
pub const ferry_draft: Str = embed "../examples/ferry-draft.txt"
pub const old_bridge: [u8] = embed "../examples/old-bridge-rev1.sig"

// Returns the sample with one piece of its text replaced.
pub fn mill_road_with(piece: Str, replacement: Str) -> Text {
  require mill_road.count(piece) == 1

  mill_road.replace(piece, replacement)
}

// Returns the sample without its comment or blank lines, and with each movement's limits.
pub fn mill_road_limited(limits: [(Str, Str)]) -> Text {
  var lines = mill_road.lines()[1..].filter(line => not line.is_empty()).map(line => "{line}")
  for (movement, stated) in limits {
    for edit line in lines {
      if line.starts_with("movement {movement} ") { line.add(" {stated}") }
    }
  }

  lines.join("\n") + "\n"
}

// The draft as README.md corrects it.
pub const ferry_lane: Text = ferry_draft.replace("clearance 2 green 9", "clearance 5 green 6")

// Returns the sample with a night plan too, and with these lines in place of its schedule.
pub fn ferry_lane_with_night(ending: Str) -> Text {
  night = """
    plan night cycle 24
      step road clearance 6 green 8
      step walk clearance 5 green 5

    """
  ferry_lane.cut_text("schedule").0 + night + ending
}
