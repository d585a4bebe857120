// How many copyings lie between the top of the tree and each node.
//
// The tree puts a print as high as its flaws allow, so one with missing footage may really belong
// lower down. Taking its depth at face value would count that footage as clean, so a generation is
// a range.
import ./family { Family, NodeId }
import ./inspection { FlawId, PrintId }
import ./origins { Origin, Trace }

pub data Generation {
  least: Size,
  most: Size,
  // The branches that this node might belong in, because it's missing the footage that would tell.
  maybe_under: List<NodeId>,
}

pub fn Generation.label(self) -> Text {
  if @least == @most { "generation {@least}" } else { "generation {@least} to {@most}" }
}

// A flaw that fits the tree and was passed on.
data Mark { flaw: FlawId, origin: Origin }

// Returns the generation of each node. The top's is 0.
pub fn count_generations(family: Family, traces: [Trace]) -> List<Generation> {
  var marks = List.filled(family.nodes.size, List<Mark>())
  for flaw, traced in traces {
    if traced.origin is some(origin)
        and origin.first < origin.end
        and not traced.is_contradiction() {
      marks[origin.source].push(Mark { flaw, origin })
    }
  }

  var generations: List<Generation> = [Generation { least: 0, most: 0, maybe_under: [] }]
  for node in 1..family.nodes.size {
    parent = family.parent(node) else panic("only the top has no parent")
    maybe_under = possible_hosts(family, marks, node, parent)
    least = family.ancestors[node].size
    lowest = maybe_under.map(host => family.ancestors[host].size + 1).max() else least

    // If the parent belongs lower, this node goes down with it.
    inherited_doubt = generations[parent].most - generations[parent].least
    generations.push(Generation { least, most: lowest + inherited_doubt, maybe_under })
  }

  generations
}

// The nodes below `parent` to which the whole of `branch` could be moved.
fn possible_hosts(
  family: Family,
  marks: [List<Mark>],
  branch: NodeId,
  parent: NodeId,
) -> List<NodeId> {
  var hosts = List<NodeId>()
  for host in family.children(parent) {
    if host != branch and could_host(family, marks[host], marks[parent], host, branch) {
      hosts.push(host)
      hosts.append(possible_hosts(family, marks, branch, host))
    }
  }

  hosts
}

// Whether the branch agrees with all that the host's earliest marked copy received, both from the
// host and from the host's parent.
fn could_host(family: Family, own: [Mark], parents: [Mark], host: NodeId, branch: NodeId) -> Bool {
  earliest = own.map(mark => mark.origin.first).min() else return false
  prints = family.prints_in(branch)
  if family.nodes[host].print is some(upper)
      and not prints.all(print => family.inspection.may_descend(print, upper)) {
    return false
  }

  own.all(mark => agrees(family, prints, mark, earliest))
    and parents.all(mark => agrees(family, prints, mark, earliest))
}

// Whether these prints could stand where `node` does, as far as one flaw tells.
fn agrees(family: Family, prints: [PrintId], mark: Mark, node: NodeId) -> Bool {
  findings = family.inspection.flaws[mark.flaw].findings
  if mark.origin.reaches(node) {
    not prints.any(print => findings[print].rules_out_inheriting())
  } else {
    not prints.any(print => findings[print] is :copied)
  }
}
