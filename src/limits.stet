// Finds the greens that are shorter than their movement's minimum, and the waits that are longer
// than it allows.
import ./junction { BitSet, Junction, MovementId, PositiveSeconds }
import ./lights { Cycle }
import ./source { Entry }

pub type Measure = green | wait

// A movement's minimum green, or its longest wait.
pub data Limit { movement: MovementId, measure: Measure, seconds: PositiveSeconds }

// A green or a wait that has lasted for `seconds` when it ends, at the second `end` of a cycle.
pub data Span { end: Size, seconds: Size }

// A green or a wait that breaks its limit. `span` is none if the movement never gets green.
pub data Lapse { limit: Limit, span: Span? }

// Returns the entry that has to be edited.
pub fn Lapse.entry(self, junction: Junction, cycle: Cycle) -> Entry {
  span = @span else return :plan(cycle.plan)
  steps = junction.plans[cycle.plan].steps
  starts = lights.green_starts(steps)
  position: Size? = match @limit.measure {
    :green if span.end == 0 => 0
    :green => List.filled_by(steps.size, index => starts[index] + steps[index].green).find(span.end)
    :wait => starts.find(span.end)
  }

  :step(cycle.plan, position else panic("a green starts and ends with a stage"))
}

// Returns the limits in the order in which their lapses are reported.
pub fn limits_of(junction: Junction) -> List<Limit> {
  var stated = List<Limit>()
  for row, movement in junction.movements {
    if movement.min_green is some(seconds) {
      stated.push(Limit { movement: row, measure: :green, seconds })
    }

    if movement.max_wait is some(seconds) {
      stated.push(Limit { movement: row, measure: :wait, seconds })
    }
  }

  stated
}

// A second with these greens is part of what the limit measures.
pub fn Limit.counts(self, greens: BitSet) -> Bool { greens.has(@movement) == (@measure is :green) }

// Returns how far past the limit a span of this length is. It passes if that's 0 or less.
pub fn Limit.excess(self, length: Size) -> Int {
  match @measure {
    :green => @seconds - length
    :wait => length - @seconds
  }
}

// `before` is what was green in the second before `greens`, and `carried` is how long the span that
// was running then had lasted.
fn Limit.broken_spans(self, greens: [BitSet], before: BitSet, carried: Size) -> List<Span> {
  var found = List<Span>(), seconds = carried
  for end, green in greens {
    if @counts(green) {
      seconds += 1
    } else {
      earlier = if end == 0 { before } else { greens[end - 1] }
      if @counts(earlier) and @excess(seconds) > 0 { found.push(Span { end, seconds }) }
      seconds = 0
    }
  }

  found
}

// Of equals, returns the one that ends at the lowest second.
fn Limit.worst(self, spans: [Span]) -> Lapse? {
  worst = try spans.min_by(span => (-@excess(span.seconds), span.end))
  Lapse { limit: self, span: worst }
}

// Returns how many of the last seconds count, or none if they all do.
fn Limit.closing_seconds(self, greens: [BitSet]) -> Size? {
  greens.size - 1 - (try greens.find_last_where(green => not @counts(green)))
}

// Returns the worst lapse of a plan that keeps repeating.
fn Limit.lapse_alone(self, junction: Junction, plan: Size) -> Lapse? {
  greens = lights.expand(junction, Cycle.steady(plan))
  carried = @closing_seconds(greens)
    else return if @measure is :wait { Lapse { limit: self, span: none } } else { none }

  // A green that ends with the cycle belongs to that cycle, and not to the next.
  spans = @broken_spans(greens, lights.closing_greens(junction, plan), carried).map(span => {
    if @measure is :green and span.end == 0 { Span { ..span, end: greens.size } } else { span }
  })

  @worst(spans)
}

// What's needed to check a limit in any cycle. `alone` has each plan's own lapse.
pub data Check { limit: Limit, alone: List<Lapse?> }

fn Check.of(junction: Junction, limit: Limit) -> Check {
  Check {
    limit,
    alone: List.filled_by(junction.plans.size, plan => limit.lapse_alone(junction, plan)),
  }
}

pub fn checks_of(junction: Junction) -> List<Check> {
  limits_of(junction).map(limit => Check.of(junction, limit))
}

pub fn lapses(cycle: Cycle, checks: [Check]) -> List<Lapse> {
  if cycle.is_change() { return [] }
  checks.filter_map(check => check.alone[cycle.plan])
}
