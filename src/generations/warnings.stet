// Searches for what a node's missing footage may hide: a host, or a flaw from a lost source.
part of generations

// A flaw that fits the tree, and that the reel on which it began passed on to a copy.
data PassedFlaw { id: FlawId, origin: Origin, spread: Spread }

spec fn has_passed_on(family: Family, source: Int, flaw: PassedFlaw) -> Bool {
  family.inspection.flaws.get(flaw.id) is some(row)
    and flaw.origin.source == source
    and flaw.origin.first < flaw.origin.end
    and is_above(family.nodes, source, flaw.origin.first)
    and accounts_for(family.nodes, row.findings, source, flaw.origin.first)
}

spec fn are_passed_flaws_of(family: Family, passed: [List<PassedFlaw>]) -> Bool {
  every source, own in passed {
    every flaw in own { has_passed_on(family, source, flaw) }
  }
}

// For each node, the flaws that it passed on.
fn passed_flaws_by_source(family: Family, traces: [Trace]) -> List<List<PassedFlaw>> {
  proved require are_traces_of(family, traces)
  claim are_passed_flaws_of(family, result)

  var passed = List.filled(family.nodes.size, List<PassedFlaw>())
  for id, traced in traces {
    if traced.origin is some(origin)
        and origin.first < origin.end
        and not traced.is_contradiction() {
      spread = Spread.new(family.inspection.flaws[id].findings)
      passed[origin.source].push(PassedFlaw { id, origin, spread })
    }
  }

  passed
}

// All that the node may belong under, in the tree's order.
fn hosts_of(
  family: Family,
  traces: [Trace],
  damage: [List<FlawId>],
  passed: [List<PassedFlaw>],
  node: NodeId,
) -> List<NodeId> {
  proved require are_traces_of(family, traces) and is_damage_of(family.inspection, damage)
  proved require are_passed_flaws_of(family, passed)
  claim is_right_warning(family, node, result)
  claim every host in result { may_be_under(family, node, host) }

  var hosts = hosts_by_physical_flaws(family, traces, damage, node)
  if family.parent(node) is some(parent) {
    hosts.append(hosts_in_other_branches(family, passed, node, parent))
  }

  hosts.sort()
  hosts.dedup()
  hosts
}

// The surviving prints that the one at `node` may have been copied from, since it's missing a spot
// where they have a physical flaw. No other print need show that flaw, and they may be anywhere in
// the tree, even below it. Those above it are left out, as it's under them already.
fn hosts_by_physical_flaws(
  family: Family,
  traces: [Trace],
  damage: [List<FlawId>],
  node: NodeId,
) -> List<NodeId> {
  proved require are_traces_of(family, traces) and is_damage_of(family.inspection, damage)
  claim every host in result { may_be_under(family, node, host) }
  claim every host: NodeId {
    result.has(host) == is_host_by_physical_flaw(family, node, host)
  }

  print = family.nodes[node].print else return []
  copies = known_copies(family, traces, damage, print)
  var hosts = List<NodeId>()
  for upper, host in family.places {
    invariant every each: NodeId {
      hosts.has(each)
        == (is_host_by_physical_flaw(family, node, each)
          and family.nodes.get(each)?.print is some(done)
          and done < upper)
    }

    is_host = family.inspection.may_descend(print, upper)
      and copies.all(each => family.inspection.may_descend(each, upper))
      and family.inspection.tally(damage[upper], print, :missing) > 0
    proof host_test_is_the_rule(family, damage, copies, print, upper)
    if is_host and not family.ancestors[node].has(host) { hosts.push(host) }
  }

  hosts
}

// Prints with its own damage copied would have to go with it. Its other descendants needn't.
fn known_copies(
  family: Family,
  traces: [Trace],
  damage: [List<FlawId>],
  print: PrintId,
) -> List<PrintId> {
  proved require are_traces_of(family, traces) and is_damage_of(family.inspection, damage)
  claim every each: PrintId {
    result.has(each) == (each < family.places.size and is_known_copy(family, each, print))
  }

  passed_on = damage[print].filter(id => not traces[id].is_contradiction())
  proof known_copies_are_found(family, print, passed_on)
  family.prints_in(family.places[print])
    .filter(each => family.inspection.tally(passed_on, each, :copied) > 0)
}

// The nodes below `parent` to which the whole of `branch` could be moved.
fn hosts_in_other_branches(
  family: Family,
  passed: [List<PassedFlaw>],
  branch: NodeId,
  parent: NodeId,
) -> List<NodeId> {
  proved require are_passed_flaws_of(family, passed)
  proved require is_child(family.nodes, parent, branch) or are_apart(family.nodes, branch, parent)
  claim every host in result { may_be_under(family, branch, host) }
  claim every host in result { is_host_in_other_branch(family, branch, host) }

  var hosts = List<NodeId>()
  for host in family.children(parent) {
    if host != branch and could_host(family, passed[host], passed[parent], host, branch) {
      hosts.push(host)
      hosts.append(hosts_in_other_branches(family, passed, branch, host))
    }
  }

  hosts
}

// Whether the branch agrees with the earliest copy that has one of the host's own flaws, on all
// that the host and the host's parent passed on.
fn could_host(
  family: Family,
  own: [PassedFlaw],
  parents: [PassedFlaw],
  host: NodeId,
  branch: NodeId,
) -> Bool {
  proved require are_apart(family.nodes, branch, host)
  proved require every flaw in own { has_passed_on(family, host, flaw) }
  claim if result {
    may_be_under(family, branch, host) and is_host_in_other_branch(family, branch, host)
  }

  earliest = own.map(flaw => flaw.origin.first).min() else return false
  prints = family.prints_in(branch)
  if family.nodes[host].print is some(upper)
      and not prints.all(print => family.inspection.may_descend(print, upper)) {
    return false
  }

  // A flaw that fits the tree isn't copied outside its source's branch, so here it's missing.
  prove every flaw in own {
    if every print in prints {
      family.inspection.flaws.get(flaw.id)?.findings.get(print) is some(:copied | :missing)
    } {
      is_host_in_other_branch(family, branch, host)
    }
  }

  own.all(flaw => could_stand_at(family, prints, flaw, earliest))
    and parents.all(flaw => could_stand_at(family, prints, flaw, earliest))
}

// Whether these prints could stand where `node` does, as far as one flaw tells.
fn could_stand_at(family: Family, prints: [PrintId], flaw: PassedFlaw, node: NodeId) -> Bool {
  findings = family.inspection.flaws[flaw.id].findings
  if flaw.origin.reaches(node) {
    not prints.any(print => findings[print].rules_out_inheriting())
  } else {
    not prints.any(print => findings[print] is :copied)
  }
}

// Whether the node may have had this flaw from a lost source that the tree doesn't put above it.
fn may_move_down(
  family: Family,
  passed: [List<PassedFlaw>],
  node: NodeId,
  flaw: PassedFlaw,
) -> Bool {
  claim if result and has_passed_on(family, flaw.origin.source, flaw) {
    is_hidden_flaw(family, node, flaw.id, flaw.origin.source)
  }

  match family.nodes[node].print {
    some(print) => print_may_have_had(family, passed, print, flaw)
    none => flaw.origin.source == node and source_may_be_two_reels(family, passed, flaw)
  }
}

// If a print had this flaw of a lost source without another of them, that source would be two
// reels.
fn source_may_be_two_reels(family: Family, passed: [List<PassedFlaw>], flaw: PassedFlaw) -> Bool {
  (flaws, source) = (family.inspection.flaws, flaw.origin.source)
  flaws[flaw.id].prints_with(:missing).any(print => {
    passed[source].any(other => flaws[other.id].findings[print] is :absent)
      and not family.holds(family.places[print], source)
      and print_may_have_had(family, passed, print, flaw)
  })
}

// Whether the print's missing footage may have had this flaw copied, and that would change the
// tree. Even a flaw that's put down to its own missing footage may have come from above.
fn print_may_have_had(
  family: Family,
  passed: [List<PassedFlaw>],
  print: PrintId,
  flaw: PassedFlaw,
) -> Bool {
  claim if result {
    family.inspection.flaws.get(flaw.id) is some(row)
      and row.findings.get(print) is some(:missing)
      and not row.findings.has(:physical)
  }

  (node, source) = (family.places[print], flaw.origin.source)
  findings = family.inspection.flaws[flaw.id].findings
  if findings[print] is not :missing or flaw.origin.reaches(node) or findings.has(:physical) {
    return false
  }

  // It can only come to clash with a flaw that began in the source's line or in the print's.
  supposed = flaw.spread.with_bearer(print)
  for _, reel in reverse family.ancestors[node] + [node] + family.ancestors[source] + [source] {
    if passed[reel].any(other => supposed.relation_to(other.spread) is :clashing) { return false }
  }

  // If no print in the branch that holds them both lacks it, it could have come from there.
  shared = family.ancestors[node].last_where(above => family.holds(above, source)) else 0
  family.prints_in(shared).any(each => findings[each] is :absent)
}
