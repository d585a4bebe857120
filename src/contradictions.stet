// Says in words how a flaw contradicts the tree.
import ./family { Family, NodeId }
import ./inspection { Finding, Flaw, FlawId, PrintId }
import ./prose { Line, add_section }
import ./study { Study }

spec fn is_involved(study: Study, id: FlawId, print: PrintId) -> Bool {
  require id < study.traces.size

  match study.family.inspection.flaws[id].findings.get(print) {
    some(:physical | :copied) => true
    some(:absent) => study.traces[id].origin is some(origin)
      and origin.first <= study.family.places[print] < origin.end
    some(:missing) | none => false
  }
}

// The prints that don't fit, and then the others that show the flaw.
pub fn prints_involved(study: Study, id: FlawId) -> List<PrintId> {
  // **Each print that shows the flaw, or that should and doesn't, is named once, and no other is.**
  claim every print: PrintId { result.count_of(print) == Int(is_involved(study, id, print)) }

  flaw = study.family.inspection.flaws[id]
  var prints = study.traces[id].misfits()
  bearers = flaw.prints_with(:physical) + flaw.prints_with(:copied)
  for at, print in bearers {
    invariant every each: PrintId {
      prints.count_of(each) == Int(study.traces[id].misfits().has(each) or bearers[..at].has(each))
    }

    prints.push_unique(print)
  }

  prints
}

table opening(finding: Finding) -> Str {
  :physical => "Physical on"
  :copied   => "Copied in"
  :absent   => "Absent from"
  :missing  => "Footage missing in"
}

pub fn explain(study: Study, id: FlawId) -> List<Line> {
  inspection = study.family.inspection
  var lines: List<Line> = [:title(inspection.flaw_label(id))]
  lines.append(reasons(study, id))

  var seen = List<Line>()
  for finding in Finding.all {
    prints = inspection.flaws[id].prints_with(finding)
    if prints.size > 0 {
      seen.push(:item("{opening(finding)} {inspection.names(prints)}."))
    }
  }

  add_section(edit lines, "What the list says", seen)
  lines
}

fn reasons(study: Study, id: FlawId) -> List<Line> {
  (family, traced) = (study.family, study.traces[id])
  origin = traced.origin else return [:plain("No reel in the tree could have passed it on.")]
  source = family.name(origin.source)
  names = family.inspection.prints

  var lines: List<Line> = [:plain("It fits best if it began on {source}, but:")]
  for print in traced.rivals {
    lines.push(:warning("It's physical on {names[print]} too, and it can't have begun on both."))
  }

  for print in traced.lackers {
    lines.push(:warning("{names[print]} should have it from {source}, and doesn't."))
  }

  for print in traced.strays {
    if family.ancestors[family.places[print]].has(origin.source) {
      lines.push(:warning("{names[print]} has it, yet seems to have been made before the damage."))
    } else {
      lines.push(:warning("{names[print]} has it, yet isn't below {source}."))
      if obstacle(family, print, origin.source) is some(reason) { lines.push(:detail(reason)) }
    }
  }

  lines
}

// Names a flaw that keeps the print from being placed below the node, if there is one.
fn obstacle(family: Family, print: PrintId, node: NodeId) -> Text? {
  upper = try family.nodes[node].print
  id = try family.inspection.flaws.find_where(flaw => flaw.forbids(print, upper))
  "It can't be, since it didn't inherit {family.inspection.flaw_label(id)}, which is copied in {family.name(node)}."
}
