// Everything that's worked out from an inspection list, once, before the screen opens.
import ./family { Family }
import ./inspection { FlawId, Inspection }
import ./origins { Trace, trace_flaw }

// `traces` has an item for each of the inspection's flaws.
pub type Study { pub readonly family: Family, pub readonly traces: List<Trace> }

pub fn Study.new(take inspection: Inspection) -> Study {
  family = Family.new(inspection)
  traces = family.inspection.flaws.map(flaw => trace_flaw(family, flaw))
  Study { family, traces }
}

pub fn Study.contradictions(self) -> List<FlawId> {
  var flaws = List<FlawId>()
  for id, traced in @traces {
    if traced.is_contradiction() { flaws.push(id) }
  }

  flaws
}
