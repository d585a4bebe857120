// Works out where a node's range ends, from where it may belong.
part of generations

fn range_for(
  family: Family,
  passed: [List<PassedFlaw>],
  earlier: [Generation],
  node: NodeId,
  take maybe_under: List<NodeId>,
) -> Generation {
  proved require are_passed_flaws_of(family, passed)
  claim result.maybe_under == old maybe_under and result.least == family.ancestors[node].size
  claim is_right_range(family, earlier, node, result)
    and ends_below(family, result.most, result.maybe_under)

  // If the parent belongs lower, so does this node.
  unmoved = if family.parent(node) is some(parent) { earlier[parent].most + 1 } else { 0 }
  var most = unmoved
  for at, host in maybe_under {
    // The prover can find these by itself, but only by a long search.
    invariant most >= unmoved
      and every done in maybe_under[..at] { most >= moved_generation(family, earlier, node, done) }

    invariant most == unmoved
      or any done in maybe_under[..at] { most == moved_generation(family, earlier, node, done) }

    most = max(most, generation_under(family, earlier, node, host))
  }

  (end, maybe_had) = allow_for_hidden_flaws(family, passed, earlier, node, most)
  Generation { least: family.ancestors[node].size, most: end, maybe_under, maybe_had }
}

// Returns where a range that reaches `most` has to end, and the flaw that makes that later, if any.
fn allow_for_hidden_flaws(
  family: Family,
  passed: [List<PassedFlaw>],
  earlier: [Generation],
  node: NodeId,
  most: Size,
) -> (Size, FlawId?) {
  proved require are_passed_flaws_of(family, passed)
  claim if result.1 is some(id) {
    result.0 > most and ends_at_flaw(family, earlier, node, id, result.0)
  } else {
    result.0 == most
  }

  var end = most, hidden: FlawId? = none
  for source, own in passed {
    is_in_line = family.holds(source, node) or family.holds(node, source)
    moved = generation_under(family, earlier, node, if is_in_line { node } else { source })
    if moved <= end { continue }
    flaw = own.first_where(each => may_move_down(family, passed, node, each)) else continue
    (end, hidden) = (moved, flaw.id)
  }

  (end, hidden)
}

// The node's generation if its line were moved under `host`, from where their two lines part.
fn generation_under(family: Family, earlier: [Generation], node: NodeId, host: NodeId) -> Size {
  claim result == moved_generation(family, earlier, node, host)
  claim host < family.ancestors.size and result > family.ancestors[host].size

  line = family.ancestors[node]
  depth = family.ancestors[host].size
  parting = line.find_last_where(above => above < host < family.end(above)) else return depth + 1

  // If the branch that holds them both belongs lower, they go down with it.
  shared = earlier[line[parting]]
  depth + (line.size - parting) + (shared.most - shared.least)
}
