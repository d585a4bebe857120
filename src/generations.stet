// How many copyings lie between the top of the tree and each node.
//
// The tree puts a print as high as its flaws allow, so one with missing footage may really belong
// lower down. Taking its depth at face value would count that footage as clean, so a generation is
// a range.
part proofs/generations

import ./family { Family, NodeId }
import ./inspection { Finding, FlawId, PrintId, is_damage_of, lacks_copied_flaw_of }
import ./origins { Origin, Trace, are_traces_of }
import ./trees { contradicts, explains, is_above, seen_at }

pub data Generation {
  least: Size,
  most: Size,
  // The branches that this node might belong in, because it's missing the footage that would tell.
  maybe_under: List<NodeId>,
} where least <= most

pub fn Generation.label(self) -> Text {
  if @least == @most { "generation {@least}" } else { "generation {@least} to {@most}" }
}

// A flaw that fits the tree and was passed on.
data Mark { flaw: FlawId, origin: Origin }

// Where both nodes are surviving prints, the first lacks none of the host's copied flaws.
spec fn may_be_under(family: Family, node: Int, host: Int) -> Bool {
  if family.nodes.get(node)?.print is some(lower) and family.nodes.get(host)?.print is some(upper) {
    not lacks_copied_flaw_of(family.inspection.flaws, lower, upper)
  }
}

spec fn ends_below(family: Family, most: Int, hosts: [NodeId]) -> Bool {
  every host in hosts {
    host < family.ancestors.size and most > family.ancestors[host].size
  }
}

// It has one of `print`'s physical flaws copied, and that flaw fits the tree.
spec fn is_known_copy(family: Family, each: Int, print: Int) -> Bool {
  opaque
  any flaw in family.inspection.flaws {
    flaw.findings.get(print) is some(:physical)
      and flaw.findings.get(each) is some(:copied)
      and not contradicts(family.nodes, flaw.findings)
  }
}

// README.md's rule: `lower` is missing a spot where `upper` has a physical flaw, and neither it nor
// a known copy of it lacks one of `upper`'s copied flaws.
pub spec fn may_be_copy_of(family: Family, lower: Int, upper: Int) -> Bool {
  opaque
  flaws = family.inspection.flaws
  (any flaw in flaws {
    flaw.findings.get(upper) is some(:physical) and flaw.findings.get(lower) is some(:missing)
  })
    and not lacks_copied_flaw_of(flaws, lower, upper)
    and every each in 0..family.places.size {
      if is_known_copy(family, each, lower) { not lacks_copied_flaw_of(flaws, each, upper) }
    }
}

spec fn is_possible_source(family: Family, node: Int, host: Int) -> Bool {
  opaque
  family.nodes.get(node)?.print is some(lower)
    and family.nodes.get(host)?.print is some(upper)
    and may_be_copy_of(family, lower, upper)
    and not is_above(family.nodes, host, node)
}

// Returns the generation of each node. The top's begins at 0.
pub fn count_generations(family: Family, traces: [Trace]) -> List<Generation> {
  proved require are_traces_of(family, traces)
  claim result.size == family.nodes.size

  // **A warning names every print that missing footage may hide as a source.**
  claim every node, generation in result {
    every host: NodeId {
      if is_possible_source(family, node, host) { generation.maybe_under.has(host) }
    }
  }

  // **No print is said to belong under one whose copied flaws it demonstrably lacks.**
  claim every node, generation in result {
    every host in generation.maybe_under { may_be_under(family, node, host) }
  }

  // A range ends later than the first generation of all that it may belong under.
  claim every node, generation in result { generation.least == family.ancestors[node].size }
  claim every generation in result { ends_below(family, generation.most, generation.maybe_under) }

  var marks = List.filled(family.nodes.size, List<Mark>())
  for flaw, traced in traces {
    if traced.origin is some(origin)
        and origin.first < origin.end
        and not traced.is_contradiction() {
      marks[origin.source].push(Mark { flaw, origin })
    }
  }

  damage = family.inspection.physical_flaws_by_print()
  var generations = List<Generation>()
  for node in 0..family.nodes.size {
    invariant generations.size == node
    invariant every done, generation in generations {
      every host: NodeId {
        if is_possible_source(family, done, host) { generation.maybe_under.has(host) }
      }
    }

    invariant every done, generation in generations {
      every host in generation.maybe_under { may_be_under(family, done, host) }
    }

    var maybe_under = possible_sources(family, traces, damage, node), most = 0
    if family.parent(node) is some(parent) {
      maybe_under.append(possible_hosts(family, marks, node, parent))
      most = generations[parent].most + 1  // If the parent belongs lower, so does this node.
    }

    maybe_under.sort()
    maybe_under.dedup()
    for at, host in maybe_under {
      invariant ends_below(family, most, maybe_under[..at])

      most = max(most, generation_under(family, generations, node, host))
    }

    generations.push(Generation { least: family.ancestors[node].size, most, maybe_under })
  }

  generations
}

// The node's generation if its line were moved under `host`, from where their two lines part.
fn generation_under(family: Family, earlier: [Generation], node: NodeId, host: NodeId) -> Size {
  line = family.ancestors[node]
  depth = family.ancestors[host].size
  parting = line.find_last_where(above => above < host < family.end(above)) else return depth + 1

  // If the branch that holds them both belongs lower, they go down with it.
  shared = earlier[line[parting]]
  depth + (line.size - parting) + (shared.most - shared.least)
}

// The surviving prints that the one at `node` may have been copied from, since it's missing a spot
// where they have a physical flaw. No other print need show that flaw, and they may be anywhere in
// the tree, even below it. Those above it are left out, as it's under them already.
fn possible_sources(
  family: Family,
  traces: [Trace],
  damage: [List<FlawId>],
  node: NodeId,
) -> List<NodeId> {
  proved require are_traces_of(family, traces) and is_damage_of(family.inspection, damage)
  claim every host in result { may_be_under(family, node, host) }
  claim every host: NodeId { result.has(host) == is_possible_source(family, node, host) }

  print = family.nodes[node].print else return []
  copies = known_copies(family, traces, damage, print)
  var sources = List<NodeId>()
  for upper, host in family.places {
    invariant every each: NodeId {
      sources.has(each)
        == (is_possible_source(family, node, each)
          and family.nodes.get(each)?.print is some(done)
          and done < upper)
    }

    is_source = family.inspection.may_descend(print, upper)
      and copies.all(each => family.inspection.may_descend(each, upper))
      and family.inspection.tally(damage[upper], print, :missing) > 0
    proof source_test_is_the_rule(family, damage, copies, print, upper)
    prove is_source == may_be_copy_of(family, print, upper)
    proof unfold is_possible_source(family, node, host)
    if is_source and not family.ancestors[node].has(host) { sources.push(host) }
  }

  sources
}

// Prints with its own damage copied would have to go with it. Its other descendants needn't.
fn known_copies(
  family: Family,
  traces: [Trace],
  damage: [List<FlawId>],
  print: PrintId,
) -> List<PrintId> {
  proved require are_traces_of(family, traces) and is_damage_of(family.inspection, damage)
  claim every each: PrintId {
    result.has(each) == (each < family.places.size and is_known_copy(family, each, print))
  }

  passed_on = damage[print].filter(id => not traces[id].is_contradiction())
  proof known_copies_are_found(family, print, passed_on)
  family.prints_in(family.places[print])
    .filter(each => family.inspection.tally(passed_on, each, :copied) > 0)
}

// The nodes below `parent` to which the whole of `branch` could be moved.
fn possible_hosts(
  family: Family,
  marks: [List<Mark>],
  branch: NodeId,
  parent: NodeId,
) -> List<NodeId> {
  claim every host in result { may_be_under(family, branch, host) }

  var hosts = List<NodeId>()
  for host in family.children(parent) {
    if host != branch and could_host(family, marks[host], marks[parent], host, branch) {
      hosts.push(host)
      hosts.append(possible_hosts(family, marks, branch, host))
    }
  }

  hosts
}

// Whether the branch agrees with all that the host's earliest marked copy received, both from the
// host and from the host's parent.
fn could_host(family: Family, own: [Mark], parents: [Mark], host: NodeId, branch: NodeId) -> Bool {
  earliest = own.map(mark => mark.origin.first).min() else return false
  prints = family.prints_in(branch)
  if family.nodes[host].print is some(upper)
      and not prints.all(print => family.inspection.may_descend(print, upper)) {
    return false
  }

  own.all(mark => agrees(family, prints, mark, earliest))
    and parents.all(mark => agrees(family, prints, mark, earliest))
}

// Whether these prints could stand where `node` does, as far as one flaw tells.
fn agrees(family: Family, prints: [PrintId], mark: Mark, node: NodeId) -> Bool {
  findings = family.inspection.flaws[mark.flaw].findings
  if mark.origin.reaches(node) {
    not prints.any(print => findings[print].rules_out_inheriting())
  } else {
    not prints.any(print => findings[print] is :copied)
  }
}
