// Finds the greens that are shorter than their movement's minimum, and the waits that are longer
// than it allows.
//
// Both carry on across the end of a cycle, and a green can span several plans. So each change is
// checked against the worst that the old plan can carry into it.
part limit_terms

import ./blame
import ./junction { BitSet, Junction, MovementId, PositiveSeconds }
import ./lights { Cycle, closing_greens, cycle_greens }
import ./limit_proof
import ./source { Entry }
import ./streaks { Effect }
import ./timetable { can_run }

// No minimum is longer, so a green that has always been running counts as this one.
pub const endless: Size = streaks.longest

pub type Measure = green | wait

// A movement's minimum green, or its longest wait.
pub data Limit { movement: MovementId, measure: Measure, seconds: PositiveSeconds }

// A green or a wait that has lasted for `seconds` when it ends, at the second `end` of a cycle.
pub data Span { end: Size, seconds: Size }

// A green or a wait that breaks its limit. `span` is none if the movement never gets green.
pub data Lapse { limit: Limit, span: Span? }

// Returns the entry that has to be edited.
pub fn Lapse.entry(self, junction: Junction, cycle: Cycle) -> Entry {
  require cycle.is_in(junction)
  claim if blame.can_lapse_in(junction, cycle, self) {
    blame.causes_lapse(junction, result, cycle, self)
  }

  span = @span else return :plan(cycle.plan)
  steps = junction.plans[cycle.plan].steps
  starts = lights.green_starts(steps)
  found: Size? = match @limit.measure {
    :green if span.end == 0 => 0
    :green => List.filled_by(steps.size, index => starts[index] + steps[index].green).find(span.end)
    :wait => starts.find(span.end)
  }

  position = found else panic("a green starts and ends with a stage")
  proof lights.step_shows_its_stage(
    junction.stages,
    closing_greens(junction, cycle.previous),
    steps,
    position,
  )
  :step(cycle.plan, position)
}

// Returns the limits in the order in which their lapses are reported.
pub fn limits_of(junction: Junction) -> List<Limit> {
  claim every limit: Limit { result.has(limit) == limit.is_stated(junction) }

  var stated = List<Limit>()
  for row, movement in junction.movements {
    if movement.min_green is some(seconds) {
      stated.push(Limit { movement: row, measure: :green, seconds })
    }

    if movement.max_wait is some(seconds) {
      stated.push(Limit { movement: row, measure: :wait, seconds })
    }
  }

  stated
}

// A second with these greens is part of what the limit measures.
pub fn Limit.counts(self, greens: BitSet) -> Bool { greens.has(@movement) == (@measure is :green) }

// Returns how far past the limit a span of this length is. It passes if that's 0 or less.
pub fn Limit.excess(self, length: Size) -> Int {
  match @measure {
    :green => @seconds - length
    :wait => length - @seconds
  }
}

// `before` is what was green in the second before `greens`, and `carried` is how long the span that
// was running then had lasted.
fn Limit.broken_spans(self, greens: [BitSet], before: BitSet, carried: Size) -> List<Span> {
  claim if result.is_empty() { @passes(greens, before, carried) }
  claim every span in result {
    @is_broken_at(greens, before, carried, span.end, span.seconds)
  }

  var found = List<Span>(), seconds = carried
  for end, green in greens {
    invariant seconds == @length_at(greens, carried, end)

    if @counts(green) {
      seconds += 1
    } else {
      earlier = if end == 0 { before } else { greens[end - 1] }
      if @counts(earlier) and @excess(seconds) > 0 { found.push(Span { end, seconds }) }
      seconds = 0
    }
  }

  found
}

// Of equals, returns the one that ends at the lowest second.
fn Limit.worst(self, spans: [Span]) -> Span? {
  spans.min_by(span => (-@excess(span.seconds), span.end))
}

// Returns how many of the last seconds count, or none if they all do.
fn Limit.closing_seconds(self, greens: [BitSet]) -> Size? {
  claim @is_closing(greens, result)

  greens.size - 1 - (try greens.find_last_where(green => not @counts(green)))
}

// Returns the worst lapse of a plan that keeps repeating.
fn Limit.lapse_alone(self, junction: Junction, plan: Size) -> Lapse? {
  claim @is_verdict(junction, plan, result)

  greens = lights.expand(junction, Cycle.steady(plan))
  carried = @closing_seconds(greens)
    else return if @measure is :wait { Lapse { limit: self, span: none } } else { none }

  broken = @broken_spans(greens, closing_greens(junction, plan), carried)
  prove every span in broken {
    end = greens.size + span.end
    limit_proof.is_span(
      lights.with_lead_in(junction, Cycle.steady(plan)),
      self,
      end - span.seconds,
      end,
    )
  } by {
    limit_proof.shows_after_lead_in(junction, Cycle.steady(plan), self, span)
  }

  // A green that ends with the cycle belongs to that cycle, and not to the next.
  spans = broken.map(span => {
    if @measure is :green and span.end == 0 { Span { ..span, end: greens.size } } else { span }
  })

  Lapse { limit: self, span: try @worst(spans) }
}

fn Limit.effect_of(self, junction: Junction, cycle: Cycle) -> Effect {
  claim result.cycle == cycle and @is_effect(junction, result)

  Effect.of(junction, cycle, @movement, is_green: @measure is :green)
}

// Returns, for each plan, the worst number of seconds that can count as its cycle ends, however
// these cycles are chained together.
fn Limit.worst_carried(self, junction: Junction, cycles: [Cycle]) -> List<Size> {
  proved require every cycle in cycles { can_run(junction, cycle) }
  claim @allows_for(junction, cycles, result)
  claim terminates

  own = List.filled_by(junction.plans.size, plan => @effect_of(junction, Cycle.steady(plan)))
  steady: List<Size> = own.map(effect => if effect.is_unbroken { endless } else { effect.seconds })

  // A wait only outlasts a plan that never serves it, and that plan's changes aren't reported.
  if @measure is :wait { return steady }

  // What came before only matters to a plan that's green throughout.
  held = cycles.filter(cycle => own[cycle.plan].is_unbroken)
  if held.is_empty() { return steady }
  effects = own + held.map(cycle => @effect_of(junction, cycle))
  shortest = streaks.shortest(own.size, effects)
  prove every plan in 0..own.size {
    shortest[plan].seconds == endless or @can_carry(junction, plan, shortest[plan].seconds)
  } by {
    if shortest[plan].seconds < endless {
      limit_proof.chained_carry_is_real(
        junction,
        self,
        effects,
        plan,
        shortest[plan].plan,
        shortest[plan].seconds,
      )
    }
  }

  List.filled_by(own.size, plan => if own[plan].is_unbroken {
    shortest[plan].seconds
  } else {
    steady[plan]
  })
}

// What's needed to check a limit in any cycle. For each plan, `alone` has its own lapse, and
// `carried` has the seconds that count as its cycle ends.
pub data Check { limit: Limit, alone: List<Lapse?>, carried: List<Size> }

fn Check.of(junction: Junction, limit: Limit, cycles: [Cycle]) -> Check {
  proved require limit.is_stated(junction), every cycle in cycles { can_run(junction, cycle) }
  claim result.limit == limit and result.is_accurate(junction)
  claim limit.allows_for(junction, cycles, result.carried)

  alone = List.filled_by(junction.plans.size, plan => limit.lapse_alone(junction, plan))
  Check { limit, alone, carried: limit.worst_carried(junction, cycles) }
}

// The checks allow for any sequence of these cycles before a change.
pub fn checks_of(junction: Junction, cycles: [Cycle]) -> List<Check> {
  proved require every cycle in cycles { can_run(junction, cycle) }
  claim are_checks_of(junction, cycles, result)

  limits_of(junction).map(limit => Check.of(junction, limit, cycles))
}

// Returns a cycle's worst lapse, unless that's a change and either plan is as bad by itself.
fn Check.lapse_in(self, junction: Junction, cycle: Cycle, greens: [BitSet]) -> Lapse? {
  proved require cycle.is_in(junction), greens == cycle_greens(junction, cycle)
  proved require @is_accurate(junction)
  claim if result is none { @accepts(junction, cycle) }
  claim if result is some(lapse) {
    lapse.limit == @limit and blame.can_lapse_in(junction, cycle, lapse)
  }

  claim if result is some(lapse) and @limit.are_steady(junction, @carried) {
    blame.lapses_after_lead_in(junction, cycle, lapse)
  }

  if not cycle.is_change() { return @alone[cycle.plan] }
  before = closing_greens(junction, cycle.previous)
  span = try @limit.worst(@limit.broken_spans(greens, before, @carried[cycle.previous]))
  if span.is_worse_than(@alone[cycle.previous]) and span.is_worse_than(@alone[cycle.plan]) {
    prove if @limit.are_steady(junction, @carried) {
      blame.lapses_after_lead_in(junction, cycle, Lapse { limit: @limit, span })
    } by {
      limit_proof.shows_after_lead_in(junction, cycle, @limit, span)
    }

    return Lapse { limit: @limit, span }
  }

  none
}

// No wait is worse than never getting green.
fn Span.is_worse_than(self, known: Lapse?) -> Bool {
  lapse = known else return true
  lapse.span is some(other) and lapse.limit.excess(@seconds) > lapse.limit.excess(other.seconds)
}

pub fn lapses(junction: Junction, cycle: Cycle, checks: [Check]) -> List<Lapse> {
  proved require every check in checks { check.is_accurate(junction) }

  claim if result.is_empty() {
    every check in checks { check.accepts(junction, cycle) }
  }

  claim every lapse in result {
    lapse.limit.is_stated(junction) and blame.can_lapse_in(junction, cycle, lapse)
  }

  claim if every check in checks { check.limit.are_steady(junction, check.carried) } {
    every lapse in result { blame.lapses_after_lead_in(junction, cycle, lapse) }
  }

  if checks.is_empty() { return [] }  // This saves expanding each change for nothing.
  greens = lights.expand(junction, cycle)
  checks.filter_map(check => check.lapse_in(junction, cycle, greens))
}
