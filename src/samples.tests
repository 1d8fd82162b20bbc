// Junctions that several modules' tests share.

pub const mill_road: Str = embed "../examples/mill-road.txt"
pub const unsafe_change: Str = embed "../examples/unsafe-change.txt"
pub const linking_plan: Str = embed "../examples/linking-plan.txt"
pub const old_bridge: [u8] = embed "../examples/old-bridge-rev1.sig"

// Returns the sample with one piece of its text replaced.
pub fn mill_road_with(piece: Str, replacement: Str) -> Text {
  require mill_road.count(piece) == 1

  mill_road.replace(piece, replacement)
}

// Returns the sample without its comment or blank lines, and with each movement's limits.
pub fn mill_road_limited(limits: [(Str, Str)]) -> Text {
  var lines = mill_road.lines()[1..].filter(line => not line.is_empty()).map(line => "{line}")
  for (movement, stated) in limits {
    for edit line in lines {
      if line.starts_with("movement {movement} ") { line.add(" {stated}") }
    }
  }

  lines.join("\n") + "\n"
}
