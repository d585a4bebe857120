// Everything that's worked out from an inspection list, when it's opened and after each correction.
import ./family { Family }
import ./generations { Generation, are_generations_of, count_generations }
import ./histories { has_history }
import ./inspection { FlawId, Inspection, PrintId, SceneId }
import ./origins { Trace, are_traces_of, trace_flaw }
import ./trees { contradicts }

pub type Study {
  pub readonly family: Family,
  pub readonly traces: List<Trace>,            // one for each flaw
  pub readonly generations: List<Generation>,  // one for each node
}
  claim @traces.size == @family.inspection.flaws.size
  claim every id, traced in @traces { traced == trace_flaw(@family, @family.inspection.flaws[id]) }
  claim are_traces_of(@family, @traces)
  claim are_generations_of(@family, @generations)

pub fn Study.new(take inspection: Inspection) -> Study {
  claim result.family.inspection == inspection

  family = Family.new(inspection)
  traces = family.inspection.flaws.map(flaw => trace_flaw(family, flaw))
  Study { family, traces, generations: count_generations(family, traces) }
}

pub fn Study.generation_of(self, print: PrintId) -> read Generation {
  @generations[@family.places[print]]
}

pub fn Study.contradictions(self, scene: SceneId?) -> List<FlawId> {
  claim every id, traced in @traces {
    result.has(id)
      == (traced.misfits().size > 0
        and (scene is none or scene == some(@family.inspection.flaws[id].scene)))
  }

  // **A flaw is listed exactly when it contradicts the tree.**
  claim every id, flaw in @family.inspection.flaws {
    result.has(id)
      == (contradicts(@family.nodes, flaw.findings)
        and (scene is none or scene == some(flaw.scene)))
  }

  claim every id in result { id < @traces.size }
  claim if has_history(@family.inspection.flaws) { result.first() is none }

  var flaws = List<FlawId>()
  for id, traced in @traces {
    invariant every listed in flaws { listed < id }

    if traced.is_contradiction() and @family.inspection.flaws[id].is_in(scene) { flaws.push(id) }
  }

  flaws
}
