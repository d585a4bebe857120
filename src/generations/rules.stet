// README.md's rules for warnings and ranges, as the claims state them. None of this is built, and
// it uses none of the search that it checks.
part of generations

// **A warning names every print whose physical flaw missing footage may hide, and nothing that it
// doesn't hide. A range is just as wide as its warnings make it.**
pub spec fn are_generations_of(family: Family, generations: [Generation]) -> Bool {
  generations.size == family.nodes.size and every node, generation in generations {
    is_right_warning(family, node, generation.maybe_under)
      and is_right_range(family, generations[..node], node, generation)
      and ends_below(family, generation.most, generation.maybe_under)
  }
}

// Where both nodes are surviving prints, the first lacks none of the host's copied flaws.
spec fn may_be_under(family: Family, node: Int, host: Int) -> Bool {
  if family.nodes.get(node)?.print is some(lower) and family.nodes.get(host)?.print is some(upper) {
    not lacks_copied_flaw_of(family.inspection.flaws, lower, upper)
  }
}

// A range ends later than the first generation of all that it may belong under.
spec fn ends_below(family: Family, most: Int, hosts: [NodeId]) -> Bool {
  every host in hosts {
    host < family.ancestors.size and most > family.ancestors[host].size
  }
}

// It has one of `print`'s physical flaws copied, and that flaw fits the tree.
spec fn is_known_copy(family: Family, each: Int, print: Int) -> Bool {
  opaque
  any flaw in family.inspection.flaws {
    flaw.findings.get(print) is some(:physical)
      and flaw.findings.get(each) is some(:copied)
      and not contradicts(family.nodes, flaw.findings)
  }
}

// README.md's rule: `lower` is missing a spot where `upper` has a physical flaw, and neither it nor
// a known copy of it lacks one of `upper`'s copied flaws.
pub spec fn may_be_copy_of(family: Family, lower: Int, upper: Int) -> Bool {
  opaque
  flaws = family.inspection.flaws
  (any flaw in flaws {
    flaw.findings.get(upper) is some(:physical) and flaw.findings.get(lower) is some(:missing)
  })
    and not lacks_copied_flaw_of(flaws, lower, upper)
    and every each in 0..family.places.size {
      if is_known_copy(family, each, lower) { not lacks_copied_flaw_of(flaws, each, upper) }
    }
}

spec fn is_host_by_physical_flaw(family: Family, node: Int, host: Int) -> Bool {
  opaque
  family.nodes.get(node)?.print is some(lower)
    and family.nodes.get(host)?.print is some(upper)
    and may_be_copy_of(family, lower, upper)
    and not is_above(family.nodes, host, node)
}

spec fn are_apart(nodes: [Node], one: Int, other: Int) -> Bool {
  one != other and not is_above(nodes, one, other) and not is_above(nodes, other, one)
}

// The host, in another branch, passed on a flaw that fits the tree, and every print in the node's
// branch is missing that spot.
spec fn is_host_in_other_branch(family: Family, node: Int, host: Int) -> Bool {
  opaque
  nodes = family.nodes
  0 <= node < nodes.size and are_apart(nodes, node, host) and any flaw in family.inspection.flaws {
    (any first in 0..nodes.size {
      is_above(nodes, host, first) and accounts_for(nodes, flaw.findings, host, first)
    })
      and every each in node..node + 1 + nodes[node].descendants {
        seen_at(nodes, flaw.findings, each) is :missing
      }
  }
}

spec fn is_right_warning(family: Family, node: Int, hosts: [NodeId]) -> Bool {
  (every host: NodeId {
    if is_host_by_physical_flaw(family, node, host) { hosts.has(host) }
  })
    and every host in hosts {
      is_host_by_physical_flaw(family, node, host) or is_host_in_other_branch(family, node, host)
    }
}

// README.md's rule: the node's whole line is moved under the host, from where their lines part.
spec fn moved_generation(family: Family, earlier: [Generation], node: Int, host: Int) -> Int {
  opaque
  line = family.ancestors.get(node) else return 0
  depth = family.ancestors.get(host)?.size else return 0
  parting = line.find_last_where(above => is_above(family.nodes, above, host)) else return depth + 1
  shared = earlier.get(line[parting]) else return 0
  shared.most + (depth - shared.least) + (line.size - parting)
}

// The flaw fits the tree, and began on `source`, where nobody can see it. The node is a print
// that's missing the spot, or else it's that lost source and some print is.
spec fn is_hidden_flaw(family: Family, node: Int, id: Int, source: Int) -> Bool {
  opaque
  nodes = family.nodes
  flaw = family.inspection.flaws.get(id) else return false
  not flaw.findings.has(:physical)
    and (any first in 0..nodes.size { accounts_for(nodes, flaw.findings, source, first) })
    and if nodes.get(node)?.print is some(print) {
      flaw.findings.get(print) is some(:missing)
    } else {
      node == source and flaw.findings.has(:missing)
    }
}

// README.md's rule: the node's line is moved under the reel on which the flaw began, or if that's
// in its own line, the node goes down by one.
spec fn ends_at_flaw(family: Family, earlier: [Generation], node: Int, id: Int, most: Int) -> Bool {
  any source in 0..family.nodes.size {
    host = if are_apart(family.nodes, node, source) { source } else { node }
    is_hidden_flaw(family, node, id, source)
      and most == moved_generation(family, earlier, node, host)
  }
}

// A range ends at the latest generation that the node's parent, one of its hosts or the flaw that
// it may have had gives it.
spec fn is_right_range(
  family: Family,
  earlier: [Generation],
  node: Int,
  generation: Generation,
) -> Bool {
  opaque
  line = family.ancestors.get(node) else return false
  unmoved = if line.last() is some(parent) and earlier.get(parent) is some(above) {
    above.most + 1
  } else {
    0
  }

  generation.least == line.size
    and generation.most >= unmoved
    and (every host in generation.maybe_under {
      generation.most >= moved_generation(family, earlier, node, host)
    })
    and if generation.maybe_had is some(id) {
      ends_at_flaw(family, earlier, node, id, generation.most)
    } else {
      generation.most == unmoved or any host in generation.maybe_under {
        generation.most == moved_generation(family, earlier, node, host)
      }
    }
}
