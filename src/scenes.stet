// Ranks the prints that have a scene by how near they are to the original.
import ./generations
import ./inspection { Finding, Flaw, PrintId, SceneId, ids_in_scene }
import ./prose { Line, add_section }
import ./study { Study }
import ./trees { is_above }

// One print's copy of a scene, with how many of the scene's flaws have each finding there.
pub data Candidate {
  print: PrintId,
  latest_generation: Size,
  copied: Size,
  physical: Size,
  missing: Size,
}

// Lower is nearer. Missing footage is always taken at its worst, so that it never helps a print.
fn Candidate.distance(self) -> (Bool, Size, Int, Size) {
  (@missing > 0, @latest_generation, @copied + @missing, @physical)
}

spec fn has_footage(flaws: [Flaw], scene: SceneId, print: Int) -> Bool {
  any flaw in flaws {
    flaw.scene == scene and flaw.findings.get(print) is not some(:missing)
  }
}

spec fn scene_count(flaws: [Flaw], scene: SceneId, print: Int, wanted: Finding) -> Int {
  flaws.count(flaw => flaw.scene == scene and flaw.findings.get(print) == some(wanted))
}

// The candidate's numbers are those of its print in this scene.
spec fn is_true_to_list(study: Study, scene: SceneId, candidate: Candidate) -> Bool {
  flaws = study.family.inspection.flaws
  study.family.places.get(candidate.print) is some(node)
    and study.generations.get(node)?.most == some(candidate.latest_generation)
    and candidate.copied == scene_count(flaws, scene, candidate.print, :copied)
    and candidate.physical == scene_count(flaws, scene, candidate.print, :physical)
    and candidate.missing == scene_count(flaws, scene, candidate.print, :missing)
}

// README.md's order.
spec fn is_nearer(one: Candidate, other: Candidate) -> Bool {
  if (one.missing == 0) != (other.missing == 0) { return one.missing == 0 }
  if one.latest_generation != other.latest_generation {
    return one.latest_generation < other.latest_generation
  }

  if one.copied + one.missing != other.copied + other.missing {
    return one.copied + one.missing < other.copied + other.missing
  }

  one.physical < other.physical
}

// The prints that have any of the scene, nearest first.
pub fn nearest(study: Study, scene: SceneId) -> List<Candidate> {
  // A print is offered exactly when it has some of the scene's footage.
  claim every print in 0..study.family.inspection.prints.size {
    result.any(candidate => candidate.print == print)
      == has_footage(study.family.inspection.flaws, scene, print)
  }

  // **No print comes before one that's nearer the original, or comes twice.**
  claim every candidate in result { is_true_to_list(study, scene, candidate) }
  claim every later in 0..result.size {
    every earlier in 0..later {
      not is_nearer(result[later], result[earlier]) and result[later].print != result[earlier].print
    }
  }

  inspection = study.family.inspection
  flaws = inspection.flaws_by_scene()[scene]
  var candidates = List<Candidate>()
  for print in 0..inspection.prints.size {
    invariant every candidate in candidates { candidate.print < print }
    invariant every candidate in candidates { is_true_to_list(study, scene, candidate) }
    invariant every later in 0..candidates.size {
      every earlier in 0..later { candidates[earlier].print != candidates[later].print }
    }

    // So far, just the prints with some of the scene's footage have been offered.
    invariant every done in 0..print {
      candidates.any(candidate => candidate.print == done)
        == has_footage(inspection.flaws, scene, done)
    }

    if flaws.all(id => inspection.flaws[id].findings[print] is :missing) { continue }
    prove every wanted: Finding {
      flaws.count(id => inspection.flaws.get(id)?.findings.get(print) == some(wanted))
        == scene_count(inspection.flaws, scene, print, wanted)
    }

    candidates.push(Candidate {
      print,
      latest_generation: study.generation_of(print).most,
      copied: inspection.tally(flaws, print, :copied),
      physical: inspection.tally(flaws, print, :physical),
      missing: inspection.tally(flaws, print, :missing),
    })
  }

  candidates.sorted_by(candidate => candidate.distance())
}

// **A print with the whole scene is nearer than every print below it in the tree.**
pub proof fn source_is_nearer_than_copy(
  study: Study,
  scene: SceneId,
  upper: Candidate,
  lower: Candidate,
) {
  require is_true_to_list(study, scene, upper),
    is_true_to_list(study, scene, lower),
    upper.missing == 0

  spec places = study.family.places

  require is_above(study.family.nodes, places[upper.print], places[lower.print])

  claim is_nearer(upper, lower)

  generations.copy_ends_later(
    study.family,
    study.generations,
    places[upper.print],
    places[lower.print],
  )
}

// Counts from 1. Prints that are equally near share a rank.
pub fn rank_of(candidates: [Candidate], candidate: Candidate) -> Int {
  claim result == 1 + candidates.count(other => is_nearer(other, candidate))

  1 + candidates.count(other => other.distance() < candidate.distance())
}

pub fn describe(study: Study, scene: SceneId) -> List<Line> {
  inspection = study.family.inspection
  candidates = nearest(study, scene)
  var whole = List<Line>(), partial = List<Line>()
  for candidate in candidates {
    edit section = if candidate.missing == 0 { whole } else { partial }
    section.push(:plain("{rank_of(candidates, candidate)}. {inspection.prints[candidate.print]}"))
    section.push(:detail("{study.generation_of(candidate.print).label()}, {condition(candidate)}"))
  }

  var lines: List<Line> = [:title(inspection.scenes[scene])]
  if candidates.is_empty() { lines.push(:plain("No surviving print has this scene.")) }
  add_section(edit lines, "Prints with the whole scene", whole)
  add_section(edit lines, "Prints with part of it", partial)

  without = inspection.print_ids().filter(print => not candidates.any(each => each.print == print))
  if without.size > 0 {
    add_section(edit lines, "Prints without it", [:plain(inspection.names(without))])
  }

  lines
}

fn condition(candidate: Candidate) -> Text {
  var parts = List<Text>()
  if candidate.copied > 0 {
    parts.push(candidate.copied.with_noun("copied flaw", "copied flaws"))
  }

  if candidate.physical > 0 {
    parts.push(candidate.physical.with_noun("physical flaw", "physical flaws"))
  }

  if candidate.missing > 0 {
    parts.push(candidate.missing.with_noun("spot missing", "spots missing"))
  }

  if parts.is_empty() { "no flaws" } else { parts.join(", ") }
}
