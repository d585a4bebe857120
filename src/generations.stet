// How many copyings lie between the top of the tree and each node.
//
// The tree puts a print as high as its flaws allow, so one with missing footage may really belong
// lower down. Taking its depth at face value would count that footage as clean, so a generation is
// a range.
import ./family { Family, NodeId }
import ./inspection { FlawId, PrintId, lacks_copied_flaw_of }
import ./origins { Origin, Trace }

pub data Generation {
  least: Size,
  most: Size,
  // The branches that this node might belong in, because it's missing the footage that would tell.
  maybe_under: List<NodeId>,
} where least <= most

pub fn Generation.label(self) -> Text {
  if @least == @most { "generation {@least}" } else { "generation {@least} to {@most}" }
}

// A flaw that fits the tree and was passed on.
data Mark { flaw: FlawId, origin: Origin }

// Where both nodes are surviving prints, the first lacks none of the host's copied flaws.
spec fn may_be_under(family: Family, node: Int, host: Int) -> Bool {
  if family.nodes.get(node)?.print is some(lower) and family.nodes.get(host)?.print is some(upper) {
    not lacks_copied_flaw_of(family.inspection.flaws, lower, upper)
  }
}

spec fn ends_below(family: Family, most: Int, hosts: [NodeId]) -> Bool {
  every host in hosts {
    host < family.ancestors.size and most > family.ancestors[host].size
  }
}

// Returns the generation of each node. The top's begins at 0.
pub fn count_generations(family: Family, traces: [Trace]) -> List<Generation> {
  claim result.size == family.nodes.size

  // **No print is said to belong under one whose copied flaws it demonstrably lacks.**
  claim every node, generation in result {
    every host in generation.maybe_under { may_be_under(family, node, host) }
  }

  // A range ends later than the first generation of all that it may belong under.
  claim every node, generation in result { generation.least == family.ancestors[node].size }
  claim every generation in result { ends_below(family, generation.most, generation.maybe_under) }

  var marks = List.filled(family.nodes.size, List<Mark>())
  for flaw, traced in traces {
    if traced.origin is some(origin)
        and origin.first < origin.end
        and not traced.is_contradiction() {
      marks[origin.source].push(Mark { flaw, origin })
    }
  }

  damage = family.inspection.physical_flaws_by_print()
  var generations = List<Generation>()
  for node in 0..family.nodes.size {
    invariant generations.size == node
    invariant every done, generation in generations {
      every host in generation.maybe_under { may_be_under(family, done, host) }
    }

    var maybe_under = possible_sources(family, traces, damage, node), most = 0
    if family.parent(node) is some(parent) {
      maybe_under.append(possible_hosts(family, marks, node, parent))
      most = generations[parent].most + 1  // If the parent belongs lower, so does this node.
    }

    maybe_under.sort()
    maybe_under.dedup()
    for at, host in maybe_under {
      invariant ends_below(family, most, maybe_under[..at])

      most = max(most, generation_under(family, generations, node, host))
    }

    generations.push(Generation { least: family.ancestors[node].size, most, maybe_under })
  }

  generations
}

// The node's generation if its line were moved under `host`, from where their two lines part.
fn generation_under(family: Family, earlier: [Generation], node: NodeId, host: NodeId) -> Size {
  line = family.ancestors[node]
  depth = family.ancestors[host].size
  parting = line.find_last_where(above => above < host < family.end(above)) else return depth + 1

  // If the branch that holds them both belongs lower, they go down with it.
  shared = earlier[line[parting]]
  depth + (line.size - parting) + (shared.most - shared.least)
}

// The surviving prints that the one at `node` may have been copied from, since it's missing a spot
// where they have a physical flaw. No other print need show that flaw, and they may be anywhere in
// the tree, even below it. Those above it are left out, as it's under them already.
fn possible_sources(
  family: Family,
  traces: [Trace],
  damage: [List<FlawId>],
  node: NodeId,
) -> List<NodeId> {
  claim every host in result { may_be_under(family, node, host) }

  print = family.nodes[node].print else return []
  inspection = family.inspection

  // Prints with its own damage copied would have to go with it. Its other descendants needn't.
  passed_on = damage[print].filter(id => not traces[id].is_contradiction())
  known_copies =
    family.prints_in(node).filter(each => inspection.tally(passed_on, each, :copied) > 0)

  sources = inspection.print_ids().filter(upper => {
    inspection.may_descend(print, upper)
      and known_copies.all(each => inspection.may_descend(each, upper))
      and inspection.tally(damage[upper], print, :missing) > 0
  })

  sources.map(upper => family.places[upper]).filter(host => not family.ancestors[node].has(host))
}

// The nodes below `parent` to which the whole of `branch` could be moved.
fn possible_hosts(
  family: Family,
  marks: [List<Mark>],
  branch: NodeId,
  parent: NodeId,
) -> List<NodeId> {
  claim every host in result { may_be_under(family, branch, host) }

  var hosts = List<NodeId>()
  for host in family.children(parent) {
    if host != branch and could_host(family, marks[host], marks[parent], host, branch) {
      hosts.push(host)
      hosts.append(possible_hosts(family, marks, branch, host))
    }
  }

  hosts
}

// Whether the branch agrees with all that the host's earliest marked copy received, both from the
// host and from the host's parent.
fn could_host(family: Family, own: [Mark], parents: [Mark], host: NodeId, branch: NodeId) -> Bool {
  earliest = own.map(mark => mark.origin.first).min() else return false
  prints = family.prints_in(branch)
  if family.nodes[host].print is some(upper)
      and not prints.all(print => family.inspection.may_descend(print, upper)) {
    return false
  }

  own.all(mark => agrees(family, prints, mark, earliest))
    and parents.all(mark => agrees(family, prints, mark, earliest))
}

// Whether these prints could stand where `node` does, as far as one flaw tells.
fn agrees(family: Family, prints: [PrintId], mark: Mark, node: NodeId) -> Bool {
  findings = family.inspection.flaws[mark.flaw].findings
  if mark.origin.reaches(node) {
    not prints.any(print => findings[print].rules_out_inheriting())
  } else {
    not prints.any(print => findings[print] is :copied)
  }
}
