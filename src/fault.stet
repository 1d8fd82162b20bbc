// What can go wrong in one cycle. It's a caution if the cycle is a change that the schedule can't
// make, and otherwise a violation.
import ./blame
import ./clearance { Breach }
import ./junction { Junction }
import ./lights { Cycle }
import ./limits { Lapse }
import ./source { Entry }

pub data Fault { cycle: Cycle, cause: Cause }

// An early green cuts short a clearance, an amber or a flashing. A broken limit is a short green or
// a long wait.
pub type Cause = early_green(Breach) | broken_limit(Lapse)

// Returns the entry that has to be edited.
pub fn Fault.entry(self, junction: Junction) -> Entry {
  claim if blame.is_real_fault(junction, self) { blame.causes_fault(junction, result, self) }

  match @cause {
    :early_green(breach) => breach.entry(junction, @cycle)
    :broken_limit(lapse) => lapse.entry(junction, @cycle)
  }
}

// Returns a cycle's faults in the order in which they're reported.
pub fn faults_in(cycle: Cycle, breaches: [Breach], lapses: [Lapse]) -> List<Fault> {
  claim result.size == breaches.size + lapses.size
  claim every fault in result {
    fault.cycle == cycle and match fault.cause {
      :early_green(breach) => breaches.has(breach)
      :broken_limit(lapse) => lapses.has(lapse)
    }
  }

  var faults = breaches.map(breach => Fault { cycle, cause: :early_green(breach) })
  for lapse in lapses { faults.push(Fault { cycle, cause: :broken_limit(lapse) }) }
  faults
}
