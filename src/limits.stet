// Finds the greens that are shorter than their movement's minimum, and the waits that are longer
// than it allows.
//
// Both carry on across the end of a cycle, and a green can span several plans. So each change is
// checked against the worst that the old plan can carry into it.
import ./junction { BitSet, Junction, MovementId, PositiveSeconds }
import ./lights { Cycle }
import ./source { Entry }

// No minimum is longer, so a green that has always been running counts as this one.
pub const endless: Size = 255

pub type Measure = green | wait

// A movement's minimum green, or its longest wait.
pub data Limit { movement: MovementId, measure: Measure, seconds: PositiveSeconds }

// A green or a wait that has lasted for `seconds` when it ends, at the second `end` of a cycle.
pub data Span { end: Size, seconds: Size }

// A green or a wait that breaks its limit. `span` is none if the movement never gets green.
pub data Lapse { limit: Limit, span: Span? }

// Returns the entry that has to be edited.
pub fn Lapse.entry(self, junction: Junction, cycle: Cycle) -> Entry {
  span = @span else return :plan(cycle.plan)
  steps = junction.plans[cycle.plan].steps
  starts = lights.green_starts(steps)
  position: Size? = match @limit.measure {
    :green if span.end == 0 => 0
    :green => List.filled_by(steps.size, index => starts[index] + steps[index].green).find(span.end)
    :wait => starts.find(span.end)
  }

  :step(cycle.plan, position else panic("a green starts and ends with a stage"))
}

// Returns the limits in the order in which their lapses are reported.
pub fn limits_of(junction: Junction) -> List<Limit> {
  var stated = List<Limit>()
  for row, movement in junction.movements {
    if movement.min_green is some(seconds) {
      stated.push(Limit { movement: row, measure: :green, seconds })
    }

    if movement.max_wait is some(seconds) {
      stated.push(Limit { movement: row, measure: :wait, seconds })
    }
  }

  stated
}

// A second with these greens is part of what the limit measures.
pub fn Limit.counts(self, greens: BitSet) -> Bool { greens.has(@movement) == (@measure is :green) }

// Returns how far past the limit a span of this length is. It passes if that's 0 or less.
pub fn Limit.excess(self, length: Size) -> Int {
  match @measure {
    :green => @seconds - length
    :wait => length - @seconds
  }
}

// `before` is what was green in the second before `greens`, and `carried` is how long the span that
// was running then had lasted.
fn Limit.broken_spans(self, greens: [BitSet], before: BitSet, carried: Size) -> List<Span> {
  var found = List<Span>(), seconds = carried
  for end, green in greens {
    if @counts(green) {
      seconds += 1
    } else {
      earlier = if end == 0 { before } else { greens[end - 1] }
      if @counts(earlier) and @excess(seconds) > 0 { found.push(Span { end, seconds }) }
      seconds = 0
    }
  }

  found
}

// Of equals, returns the one that ends at the lowest second.
fn Limit.worst(self, spans: [Span]) -> Span? {
  spans.min_by(span => (-@excess(span.seconds), span.end))
}

// Returns how many of the last seconds count, or none if they all do.
fn Limit.closing_seconds(self, greens: [BitSet]) -> Size? {
  greens.size - 1 - (try greens.find_last_where(green => not @counts(green)))
}

// Returns the worst lapse of a plan that keeps repeating.
fn Limit.lapse_alone(self, junction: Junction, plan: Size) -> Lapse? {
  greens = lights.expand(junction, Cycle.steady(plan))
  carried = @closing_seconds(greens)
    else return if @measure is :wait { Lapse { limit: self, span: none } } else { none }

  // A green that ends with the cycle belongs to that cycle, and not to the next.
  spans = @broken_spans(greens, lights.closing_greens(junction, plan), carried).map(span => {
    if @measure is :green and span.end == 0 { Span { ..span, end: greens.size } } else { span }
  })

  Lapse { limit: self, span: try @worst(spans) }
}

// What one cycle does to the seconds that are carried. `closing` is none if they all count.
data Effect { cycle: Cycle, length: Size, closing: Size? }

fn Effect.of(junction: Junction, cycle: Cycle, limit: Limit) -> Effect {
  greens = lights.expand(junction, cycle)
  Effect { cycle, length: greens.size, closing: limit.closing_seconds(greens) }
}

fn Effect.carried_after(self, before: Size) -> Int { @closing else (before + @length) }

// Returns, for each plan, the worst number of seconds that can count as its cycle ends, however
// these cycles are chained together.
fn Limit.worst_carried(self, junction: Junction, cycles: [Cycle]) -> List<Size> {
  own = List.filled_by(junction.plans.size, plan => Effect.of(junction, Cycle.steady(plan), self))
  var carried: List<Size> = own.map(effect => effect.closing else endless)

  // A wait only outlasts a plan that never serves it, and that plan's changes aren't reported.
  if @measure is :wait { return carried }

  // What came before only matters to a plan that's green throughout.
  effects = cycles
    .filter(cycle => own[cycle.plan].closing is none)
    .map(cycle => Effect.of(junction, cycle, self))
  shorten(edit carried, effects)
  carried
}

// This ends when no cycle leaves a shorter green than the one that's known.
fn shorten(edit carried: List<Size>, effects: [Effect]) {
  loop {
    var has_changed = false
    for effect in effects {
      seconds = effect.carried_after(carried[effect.cycle.previous])
      if seconds < carried[effect.cycle.plan] {
        carried[effect.cycle.plan] = seconds
        has_changed = true
      }
    }

    if not has_changed { return }
  }
}

// What's needed to check a limit in any cycle. For each plan, `alone` has its own lapse, and
// `carried` has the seconds that count as its cycle ends.
pub data Check { limit: Limit, alone: List<Lapse?>, carried: List<Size> }

fn Check.of(junction: Junction, limit: Limit, cycles: [Cycle]) -> Check {
  alone = List.filled_by(junction.plans.size, plan => limit.lapse_alone(junction, plan))
  Check { limit, alone, carried: limit.worst_carried(junction, cycles) }
}

// The checks allow for any sequence of these cycles before a change.
pub fn checks_of(junction: Junction, cycles: [Cycle]) -> List<Check> {
  limits_of(junction).map(limit => Check.of(junction, limit, cycles))
}

// Returns the worst lapse that ends in a change's cycle, unless either plan is as bad by itself.
fn Check.lapse_in_change(self, change: Cycle, greens: [BitSet], before: BitSet) -> Lapse? {
  span = try @limit.worst(@limit.broken_spans(greens, before, @carried[change.previous]))
  if span.is_worse_than(@alone[change.previous]) and span.is_worse_than(@alone[change.plan]) {
    return Lapse { limit: @limit, span }
  }

  none
}

// No wait is worse than never getting green.
fn Span.is_worse_than(self, known: Lapse?) -> Bool {
  lapse = known else return true
  lapse.span is some(other) and lapse.limit.excess(@seconds) > lapse.limit.excess(other.seconds)
}

pub fn lapses(junction: Junction, cycle: Cycle, checks: [Check]) -> List<Lapse> {
  if checks.is_empty() { return [] }  // This saves expanding each change for nothing.
  if not cycle.is_change() { return checks.filter_map(check => check.alone[cycle.plan]) }
  greens = lights.expand(junction, cycle)
  before = lights.closing_greens(junction, cycle.previous)
  checks.filter_map(check => check.lapse_in_change(cycle, greens, before))
}
