// Says in words why a node is where it is in the tree.
import ./family { Family, NodeId }
import ./generations { range_source }
import ./inspection { Flaw, FlawId, Inspection, PrintId, SceneId }
import ./origins { Origin }
import ./prose { Line, add_section }
import ./study { Study }
import ./words { listed }

// With a scene, it lists only that scene's flaws.
pub fn about_node(study: Study, node: NodeId, scene: SceneId?) -> List<Line> {
  // **A range has a reason, straight after the title and the summary, whatever the scene.**
  claim if study.generations[node].least < study.generations[node].most {
    result.get(2) is some(:warning(_))
  }

  family = study.family
  var began = List<Line>(), inherited = List<Line>()
  for id, flaw in family.inspection.flaws {
    if not flaw.is_in(scene) { continue }
    origin = study.traces[id].origin else continue
    if origin.source == node {
      began.push(flaw_line(study, id))
      began.push(:detail(fate(family, flaw, origin)))
    } else if origin.reaches(node) {
      inherited.push(flaw_line(study, id))
      inherited.push(:detail(inheritance(family, flaw, origin, node)))
    }
  }

  generation = study.generations[node]
  var lines: List<Line> = [
    :title("{family.name(node)}, {generation.label()}"),
    :plain(summary(family, node)),
  ]
  if generation.maybe_under.size > 0 {
    hosts = listed(generation.maybe_under.map(host => family.name(host)), "or")
    lines.push(:warning("It may belong under {hosts}. The footage that would tell is missing."))
  }

  if generation.maybe_had is some(id) {
    flaw = family.inspection.flaw_label(id)
    lines.push(
      :warning(
        "It may come from a lost source that had {flaw}. The footage that would tell is missing."
      )
    )
  }

  if range_source(family, study.generations, node) is some(source) {
    name = family.name(source)
    lines.push(
      :warning("Its range follows from {name}, whose place is left open by missing footage.")
    )
  }

  add_section(edit lines, "Flaws that began here", began)
  add_section(edit lines, "Flaws from above", inherited)
  if family.nodes[node].print is some(print) {
    add_section(edit lines, "Flaws that contradict its place", misfit_lines(study, print, scene))
    add_section(edit lines, "Missing footage", gaps(family.inspection, print, scene))
  }

  lines
}

fn summary(family: Family, node: NodeId) -> Text {
  if family.nodes[node].print is none {
    return "Not among the surviving prints. It's the likely source of {family.inspection.names(family.prints_in(node))}."
  }

  parent = family.parent(node) else return "A surviving print, at the top of the tree."
  "A surviving print, likely made from {family.name(parent)}."
}

fn flaw_line(study: Study, id: FlawId) -> Line {
  label = study.family.inspection.flaw_label(id)
  if study.traces[id].is_contradiction() { :warning(label) } else { :item(label) }
}

// What became of a flaw in the prints below the reel on which it began.
fn fate(family: Family, flaw: Flaw, origin: Origin) -> Text {
  var sentences = List<Text>()
  if family.finding_at(origin.source, flaw) is some(finding) {
    sentences.push(
      if finding is :physical { "Physical here." } else { "In footage that's missing here." }
    )
  }

  reached = family.prints_among(origin.first, origin.end)
  earlier = family.prints_among(origin.source + 1, origin.first)
  for (opening, prints) in [
    ("Copied in", reached.filter(print => flaw.findings[print] is :copied)),
    ("Yet absent from", reached.filter(print => flaw.findings[print] is :absent)),
    ("It came too late for", earlier.filter(print => flaw.findings[print] is :absent)),
    ("Footage missing in", (earlier + reached).filter(print => flaw.findings[print] is :missing)),
  ] {
    if prints.size > 0 {
      sentences.push("{opening} {family.inspection.names(prints)}.")
    }
  }

  sentences.join(" ")
}

fn inheritance(family: Family, flaw: Flaw, origin: Origin, node: NodeId) -> Text {
  ending = match family.finding_at(node, flaw) {
    none => ""
    some(:copied) => ", and copied here"
    some(:missing) => ", in footage that's missing here"
    some(:absent) => ", yet absent here"
    some(:physical) => ", yet physical here"
  }

  "From {family.name(origin.source)}{ending}."
}

fn misfit_lines(study: Study, print: PrintId, scene: SceneId?) -> List<Line> {
  flaws = study.contradictions(scene).filter(id => study.traces[id].misfits().has(print))
  flaws.map(id => flaw_line(study, id))
}

fn gaps(inspection: Inspection, print: PrintId, only: SceneId?) -> List<Line> {
  var lines = List<Line>()
  for scene, flaws in inspection.flaws_by_scene() {
    if only is some(wanted) and wanted != scene { continue }
    hidden = inspection.tally(flaws, print, :missing)
    if hidden == 0 { continue }
    total = flaws.size.with_noun("flaw", "flaws")
    lines.push(:item("{inspection.scenes[scene]}: {hidden} of {total} can't be checked"))
  }

  lines
}
