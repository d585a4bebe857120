// Searches for what a node's missing footage may hide: a host, or a flaw from a lost source.
part of generations

// A flaw that fits the tree and was passed on.
data Mark { flaw: FlawId, origin: Origin, spread: Spread }

spec fn is_mark_of(family: Family, source: Int, mark: Mark) -> Bool {
  family.inspection.flaws.get(mark.flaw) is some(flaw)
    and mark.origin.source == source
    and mark.origin.first < mark.origin.end
    and is_above(family.nodes, source, mark.origin.first)
    and accounts_for(family.nodes, flaw.findings, source, mark.origin.first)
}

spec fn are_marks_of(family: Family, marks: [List<Mark>]) -> Bool {
  every source, own in marks {
    every mark in own { is_mark_of(family, source, mark) }
  }
}

fn marks_by_source(family: Family, traces: [Trace]) -> List<List<Mark>> {
  proved require are_traces_of(family, traces)
  claim are_marks_of(family, result)

  var marks = List.filled(family.nodes.size, List<Mark>())
  for flaw, traced in traces {
    if traced.origin is some(origin)
        and origin.first < origin.end
        and not traced.is_contradiction() {
      spread = Spread.new(family.inspection.flaws[flaw].findings)
      marks[origin.source].push(Mark { flaw, origin, spread })
    }
  }

  marks
}

// The surviving prints that the one at `node` may have been copied from, since it's missing a spot
// where they have a physical flaw. No other print need show that flaw, and they may be anywhere in
// the tree, even below it. Those above it are left out, as it's under them already.
fn possible_sources(
  family: Family,
  traces: [Trace],
  damage: [List<FlawId>],
  node: NodeId,
) -> List<NodeId> {
  proved require are_traces_of(family, traces) and is_damage_of(family.inspection, damage)
  claim every host in result { may_be_under(family, node, host) }
  claim every host: NodeId { result.has(host) == is_possible_source(family, node, host) }

  print = family.nodes[node].print else return []
  copies = known_copies(family, traces, damage, print)
  var sources = List<NodeId>()
  for upper, host in family.places {
    invariant every each: NodeId {
      sources.has(each)
        == (is_possible_source(family, node, each)
          and family.nodes.get(each)?.print is some(done)
          and done < upper)
    }

    is_source = family.inspection.may_descend(print, upper)
      and copies.all(each => family.inspection.may_descend(each, upper))
      and family.inspection.tally(damage[upper], print, :missing) > 0
    proof source_test_is_the_rule(family, damage, copies, print, upper)
    if is_source and not family.ancestors[node].has(host) { sources.push(host) }
  }

  sources
}

// Prints with its own damage copied would have to go with it. Its other descendants needn't.
fn known_copies(
  family: Family,
  traces: [Trace],
  damage: [List<FlawId>],
  print: PrintId,
) -> List<PrintId> {
  proved require are_traces_of(family, traces) and is_damage_of(family.inspection, damage)
  claim every each: PrintId {
    result.has(each) == (each < family.places.size and is_known_copy(family, each, print))
  }

  passed_on = damage[print].filter(id => not traces[id].is_contradiction())
  proof known_copies_are_found(family, print, passed_on)
  family.prints_in(family.places[print])
    .filter(each => family.inspection.tally(passed_on, each, :copied) > 0)
}

// The nodes below `parent` to which the whole of `branch` could be moved.
fn possible_hosts(
  family: Family,
  marks: [List<Mark>],
  branch: NodeId,
  parent: NodeId,
) -> List<NodeId> {
  proved require are_marks_of(family, marks)
  proved require is_child(family.nodes, parent, branch) or are_apart(family.nodes, branch, parent)
  claim every host in result { may_be_under(family, branch, host) }
  claim every host in result { is_hidden_branch(family, branch, host) }

  var hosts = List<NodeId>()
  for host in family.children(parent) {
    if host != branch and could_host(family, marks[host], marks[parent], host, branch) {
      hosts.push(host)
      hosts.append(possible_hosts(family, marks, branch, host))
    }
  }

  hosts
}

// Whether the branch agrees with all that the host's earliest marked copy received, both from the
// host and from the host's parent.
fn could_host(family: Family, own: [Mark], parents: [Mark], host: NodeId, branch: NodeId) -> Bool {
  proved require are_apart(family.nodes, branch, host)
  proved require every mark in own { is_mark_of(family, host, mark) }
  claim if result {
    may_be_under(family, branch, host) and is_hidden_branch(family, branch, host)
  }

  earliest = own.map(mark => mark.origin.first).min() else return false
  prints = family.prints_in(branch)
  if family.nodes[host].print is some(upper)
      and not prints.all(print => family.inspection.may_descend(print, upper)) {
    return false
  }

  // A flaw that fits the tree isn't copied outside its source's branch, so here it's missing.
  prove every mark in own {
    if every print in prints {
      family.inspection.flaws.get(mark.flaw)?.findings.get(print) is some(:copied | :missing)
    } {
      is_hidden_branch(family, branch, host)
    }
  }

  own.all(mark => agrees(family, prints, mark, earliest))
    and parents.all(mark => agrees(family, prints, mark, earliest))
}

// Whether these prints could stand where `node` does, as far as one flaw tells.
fn agrees(family: Family, prints: [PrintId], mark: Mark, node: NodeId) -> Bool {
  findings = family.inspection.flaws[mark.flaw].findings
  if mark.origin.reaches(node) {
    not prints.any(print => findings[print].rules_out_inheriting())
  } else {
    not prints.any(print => findings[print] is :copied)
  }
}

// Whether the node may have had this flaw from a lost source that the tree doesn't put above it.
fn may_have_had(family: Family, marks: [List<Mark>], node: NodeId, mark: Mark) -> Bool {
  claim if result and is_mark_of(family, mark.origin.source, mark) {
    is_hidden_flaw(family, node, mark.flaw, mark.origin.source)
  }

  if family.nodes[node].print is some(print) { return may_hide(family, marks, print, mark) }

  // If a print had this flaw of a lost source without another, that source would be two reels.
  flaws = family.inspection.flaws
  mark.origin.source == node and flaws[mark.flaw].prints_with(:missing).any(print => {
    marks[node].any(other => flaws[other.flaw].findings[print] is :absent)
      and not family.holds(family.places[print], node)
      and may_hide(family, marks, print, mark)
  })
}

// Whether the print's missing footage may have had this flaw copied, and that would change the
// tree. Even a flaw that's put down to its own missing footage may have come from above.
fn may_hide(family: Family, marks: [List<Mark>], print: PrintId, mark: Mark) -> Bool {
  claim if result {
    family.inspection.flaws.get(mark.flaw) is some(flaw)
      and flaw.findings.get(print) is some(:missing)
      and not flaw.findings.has(:physical)
  }

  (node, source) = (family.places[print], mark.origin.source)
  findings = family.inspection.flaws[mark.flaw].findings
  if findings[print] is not :missing or mark.origin.reaches(node) or findings.has(:physical) {
    return false
  }

  // It can only come to clash with a flaw that began in the source's line or in the print's.
  supposed = mark.spread.with_bearer(print)
  for _, reel in reverse family.ancestors[node] + [node] + family.ancestors[source] + [source] {
    if marks[reel].any(other => supposed.relation_to(other.spread) is :clashing) { return false }
  }

  // If no print in the branch that holds them both lacks it, it could have come from there.
  shared = family.ancestors[node].last_where(above => family.holds(above, source)) else 0
  family.prints_in(shared).any(each => findings[each] is :absent)
}
