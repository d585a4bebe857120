// Why the warnings are those that README.md describes.
part of generations

// Known copies are only looked for below the print, and that's where they all are.
proof fn known_copies_are_found(family: Family, print: PrintId, passed_on: [FlawId]) {
  spec flaws = family.inspection.flaws

  require print < family.places.size
  require every id: FlawId {
    passed_on.has(id)
      == (id < flaws.size
        and flaws[id].findings[print] is :physical
        and not contradicts(family.nodes, flaws[id].findings))
  }

  claim every each in 0..family.places.size {
    is_known_copy(family, each, print)
      == any id in passed_on { flaws[id].findings[each] is :copied }
  }

  claim every each in 0..family.places.size {
    every id in passed_on {
      if flaws[id].findings[each] is :copied {
        is_above(family.nodes, family.places[print], family.places[each])
      }
    }
  } by {
    copy_is_below(family, flaws[id].findings, each, print)
  }
}

proof fn copy_is_below(family: Family, findings: [Finding], lower: PrintId, upper: PrintId) {
  require findings.size == family.places.size, not contradicts(family.nodes, findings)
  require findings.get(upper) is some(:physical), findings.get(lower) is some(:copied)
  claim is_above(family.nodes, family.places[upper], family.places[lower])

  prove explains(family.nodes, findings) by { unfold contradicts(family.nodes, findings) }
  prove seen_at(family.nodes, findings, family.places[upper]) is :physical
  prove seen_at(family.nodes, findings, family.places[lower]) is :copied
}

proof fn source_test_is_the_rule(
  family: Family,
  damage: [List<FlawId>],
  copies: [PrintId],
  lower: PrintId,
  upper: PrintId,
) {
  spec flaws = family.inspection.flaws

  require is_damage_of(family.inspection, damage), upper < family.places.size
  require every each: PrintId {
    copies.has(each) == (each < family.places.size and is_known_copy(family, each, lower))
  }

  claim may_be_copy_of(family, lower, upper)
    == (not lacks_copied_flaw_of(flaws, lower, upper)
      and (every each in copies { not lacks_copied_flaw_of(flaws, each, upper) })
      and any id in damage[upper] { flaws.get(id)?.findings.get(lower) is some(:missing) })

  unfold may_be_copy_of(family, lower, upper)
  prove every id, flaw in flaws {
    damage[upper].has(id) == (flaw.findings.get(upper) is some(:physical))
  }

  prove every each in 0..family.places.size {
    copies.has(each) == is_known_copy(family, each, lower)
  }
}
