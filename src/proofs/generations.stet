// What follows from the rules in generations/rules.stet, and then the lemmas that show it, and that
// show why the search finds the warnings that those rules ask for.
part of generations

// **With no missing footage, every generation is exact and has no warning.**
pub proof fn only_missing_footage_widens_a_range(
  family: Family,
  generations: [Generation],
  node: NodeId,
) {
  require are_generations_of(family, generations), node < family.nodes.size
  require every flaw in family.inspection.flaws { not flaw.findings.has(:missing) }
  decreases node
  claim generations[node].least == generations[node].most
    and generations[node].maybe_under.size == 0
    and generations[node].maybe_had is none

  prove every host in generations[node].maybe_under {
    not is_host_by_physical_flaw(family, node, host)
      and not is_host_in_other_branch(family, node, host)
  } by {
    nothing_is_hidden(family, node, host)
  }

  if family.ancestors[node].last() is some(parent) {
    parent_is_one_higher(family, node, parent)
    only_missing_footage_widens_a_range(family, generations, parent)
  }
}

// **Missing footage is never taken as clean.** `supposed` is any tree for the same list with one
// missing finding read as copied. If that puts `lower` below the flaw's holder, with no new
// contradiction, then its warning and its range allow for it.
pub proof fn hidden_descent_is_allowed_for(
  family: Family,
  generations: [Generation],
  supposed: Family,
  id: FlawId,
  lower: PrintId,
  upper: PrintId,
) {
  spec flaws = family.inspection.flaws
  spec reread = supposed.inspection.flaws

  require are_generations_of(family, generations), id < flaws.size, reread.size == flaws.size
  require flaws[id].findings.get(upper) is some(:physical),
    flaws[id].findings.get(lower) is some(:missing)
  require supposed.places.size == family.places.size
  require every at, flaw in flaws {
    reread[at].findings
      == if at == id { flaw.findings.with_item_at(lower, :copied) } else { flaw.findings }
  }

  require is_above(supposed.nodes, supposed.places[upper], supposed.places[lower])
  require not is_above(family.nodes, family.places[upper], family.places[lower])
  require every at, flaw in flaws {
    if contradicts(supposed.nodes, reread[at].findings) { contradicts(family.nodes, flaw.findings) }
  }

  claim generations[family.places[lower]].maybe_under.has(family.places[upper])
  claim generations[family.places[lower]].most > generations[family.places[upper]].least

  supposed_descent_meets_the_rule(family, supposed, id, lower, upper)
}

pub proof fn copy_ends_later(
  family: Family,
  generations: [Generation],
  upper: NodeId,
  lower: NodeId,
) {
  require are_generations_of(family, generations), is_above(family.nodes, upper, lower)
  decreases lower
  claim generations[upper].most < generations[lower].most

  if family.ancestors[lower].last() is some(parent) and parent != upper {
    copy_ends_later(family, generations, upper, parent)
  }
}

// Known copies are only looked for below the print, and that's where they all are.
proof fn known_copies_are_found(family: Family, print: PrintId, passed_on: [FlawId]) {
  spec flaws = family.inspection.flaws

  require print < family.places.size
  require every id: FlawId {
    passed_on.has(id)
      == (id < flaws.size
        and flaws[id].findings[print] is :physical
        and not contradicts(family.nodes, flaws[id].findings))
  }

  claim every each in 0..family.places.size {
    is_known_copy(family, each, print)
      == any id in passed_on { flaws[id].findings[each] is :copied }
  }

  claim every each in 0..family.places.size {
    every id in passed_on {
      if flaws[id].findings[each] is :copied {
        is_above(family.nodes, family.places[print], family.places[each])
      }
    }
  }
}

proof fn copy_is_below(family: Family, findings: [Finding], lower: PrintId, upper: PrintId) {
  require findings.size == family.places.size, not contradicts(family.nodes, findings)
  require findings.get(upper) is some(:physical), findings.get(lower) is some(:copied)
  claim is_above(family.nodes, family.places[upper], family.places[lower])
}

proof fn host_test_is_the_rule(
  family: Family,
  damage: [List<FlawId>],
  copies: [PrintId],
  lower: PrintId,
  upper: PrintId,
) {
  spec flaws = family.inspection.flaws

  require is_damage_of(family.inspection, damage), upper < family.places.size
  require every each: PrintId {
    copies.has(each) == (each < family.places.size and is_known_copy(family, each, lower))
  }

  claim may_be_copy_of(family, lower, upper)
    == (not lacks_copied_flaw_of(flaws, lower, upper)
      and (every each in copies { not lacks_copied_flaw_of(flaws, each, upper) })
      and any id in damage[upper] { flaws.get(id)?.findings.get(lower) is some(:missing) })
}

proof fn nothing_is_hidden(family: Family, node: NodeId, host: NodeId) {
  require node < family.nodes.size
  require every flaw in family.inspection.flaws { not flaw.findings.has(:missing) }
  claim not is_host_by_physical_flaw(family, node, host)
  claim not is_host_in_other_branch(family, node, host)

  // A branch's last node is a surviving print, and so has a finding for every flaw.
  prove family.nodes[node + family.nodes[node].descendants].print is not none
}

proof fn parent_is_one_higher(family: Family, node: NodeId, parent: NodeId) {
  require node < family.nodes.size, family.ancestors[node].last() == some(parent)
  claim parent < node and family.ancestors[node].size == family.ancestors[parent].size + 1

  prove is_above(family.nodes, parent, node)
  prove every above: NodeId {
    family.ancestors[node].has(above) == (above == parent or family.ancestors[parent].has(above))
  }
}

// A node with no warning has a range only if its parent does.
proof fn range_begins_at_a_warning(family: Family, generations: [Generation], node: NodeId) {
  require are_generations_of(family, generations), node < family.nodes.size
  require generations[node].least < generations[node].most
  decreases node
  claim generations[node].has_warning()
    or any above in family.ancestors[node] { generations[above].has_warning() }

  if family.ancestors[node].last() is some(parent) and not generations[node].has_warning() {
    parent_is_one_higher(family, node, parent)
    range_begins_at_a_warning(family, generations, parent)
  }
}

// The lists differ only where one print's missing findings are read as copied.
spec fn only_fills_gaps(flaws: [Flaw], reread: [Flaw], filled: Int) -> Bool {
  reread.size == flaws.size and every id, flaw in flaws {
    every print, finding in flaw.findings {
      finding is :missing and print == filled or reread[id].findings.get(print) == some(finding)
    }
  }
}

// A known copy stays below `lower` in the supposed tree, so it's below `upper` too, and lacks none
// of its copied flaws.
proof fn supposed_descent_meets_the_rule(
  family: Family,
  supposed: Family,
  id: FlawId,
  lower: PrintId,
  upper: PrintId,
) {
  spec flaws = family.inspection.flaws
  spec reread = supposed.inspection.flaws

  require id < flaws.size,
    only_fills_gaps(flaws, reread, lower),
    supposed.places.size == family.places.size
  require flaws[id].findings.get(upper) is some(:physical),
    flaws[id].findings.get(lower) is some(:missing)
  require is_above(supposed.nodes, supposed.places[upper], supposed.places[lower])
  require every at, flaw in flaws {
    if contradicts(supposed.nodes, reread[at].findings) { contradicts(family.nodes, flaw.findings) }
  }

  claim may_be_copy_of(family, lower, upper)

  prove every each in 0..family.places.size {
    every at, flaw in flaws {
      if flaw.findings.get(lower) is some(:physical)
          and flaw.findings.get(each) is some(:copied)
          and not contradicts(family.nodes, flaw.findings) {
        is_above(supposed.nodes, supposed.places[upper], supposed.places[each])
      }
    }
  } by {
    copy_is_below(supposed, reread[at].findings, each, lower)
  }
}
