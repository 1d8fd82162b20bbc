// A junction's settings, as tables whose rows refer to each other by position. The ranges here are
// those of the binary file's fields.

pub const max_movements = 32
pub const minutes_per_day = 1440

pub type Seconds = Int where 0 <= it <= 255
pub type PositiveSeconds = Int where 1 <= it <= 255
pub type MinuteOfDay = Int where 0 <= it <= minutes_per_day
pub type MovementId = Int where 0 <= it < max_movements

// A set of small numbers, which are movements or days of the week.
pub data BitSet { bits: u32 = 0 }

pub type Bit = Int where 0 <= it < 32

pub fn BitSet.has(self, member: Bit) -> Bool { ((@bits >> member) & 1) == 1 }

pub fn BitSet.add(edit self, member: Bit) {
  claim every other in 0..32 { @has(other) == (other == member or (old self).has(other)) }

  @bits |= u32(1) << member
}

pub fn BitSet.intersection(self, other: BitSet) -> BitSet {
  claim every member in 0..32 { result.has(member) == (@has(member) and other.has(member)) }

  BitSet { bits: @bits & other.bits }
}

// Returns the members in rising order.
pub fn BitSet.members(self) -> List<Bit> {
  claim every member in 0..32 { result.has(member) == @has(member) }

  var members = List<Bit>()
  for member in 0..32 {
    if @has(member) { members.push(member) }
  }

  members
}

// A movement's transition is the amber or flashing that it shows between green and red. `code` is
// for the binary file.
pub table Kind | transition_name: Str | code: u8 {
  traffic      | "amber"              | 0
  pedestrian   | "flashing"           | 1
}

// A limit that's none isn't checked.
pub data Movement {
  name: Text,
  kind: Kind,
  transition_seconds: Seconds,
  min_green: PositiveSeconds? = none,
  max_wait: PositiveSeconds? = none,
}

pub fn Movement.has_limit(self) -> Bool { @min_green is not none or @max_wait is not none }

// `forward` is the clearance from the end of `first`'s green to the start of `second`'s, and `back`
// is the clearance the other way.
pub data Conflict { first: MovementId, second: MovementId, forward: Seconds, back: Seconds }

// One direction of a conflict. `entering` has to wait this long after `leaving`'s green has ended.
pub data Clearance { leaving: MovementId, entering: MovementId, seconds: Seconds }

pub fn Conflict.clearances(self) -> [Clearance; 2] {
  [
    Clearance { leaving: @first, entering: @second, seconds: @forward },
    Clearance { leaving: @second, entering: @first, seconds: @back },
  ]
}

pub data Stage { name: Text, movements: BitSet }

// The clearance comes first, and leads into the stage's green.
pub data Step { stage: Size, clearance: Seconds, green: PositiveSeconds }

pub data Plan { name: Text, cycle: PositiveSeconds, steps: List<Step> }

pub fn Plan.is_linked(self, stage_count: Size) -> Bool {
  @steps.size > 0 and @steps.all(step => step.stage < stage_count)
}

// Monday is day 0.
pub type Day = Int where 0 <= it < 7

pub fn day_before(day: Day) -> Day { (day + 6) % 7 }

pub data Schedule { name: Text, days: BitSet }

// On each of the schedule's days, the plan runs from `start` until just before `end`.
pub data Period { schedule: Size, start: MinuteOfDay, end: MinuteOfDay, plan: Size }

// An overnight period's end is on the day after its start.
pub fn Period.is_overnight(self) -> Bool { @end < @start }

// A junction whose links can be followed. It may still be unsafe.
pub data Junction {
  name: Text,
  movements: List<Movement>,
  conflicts: List<Conflict>,
  stages: List<Stage>,
  plans: List<Plan>,
  schedules: List<Schedule>,
  periods: List<Period>,
}
  where movements.size <= max_movements,
    every conflict in conflicts {
      conflict.first < movements.size
        and conflict.second < movements.size
        and conflict.first != conflict.second
    },
    every plan in plans { plan.is_linked(stages.size) },
    every period in periods {
      period.schedule < schedules.size and period.plan < plans.size
    },
    every period in periods {
      period.start != period.end and period.start < minutes_per_day and period.end > 0
    }
