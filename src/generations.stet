// How many copyings lie between the top of the tree and each node.
//
// The tree puts a print as high as its flaws allow, so one with missing footage may really belong
// lower down. Taking its depth at face value would count that footage as clean, so a generation is
// a range.
part proofs/generations

import ./family { Family, NodeId }
import ./inspection { Finding, Flaw, FlawId, PrintId, is_damage_of, lacks_copied_flaw_of }
import ./origins { Origin, Trace, are_traces_of, is_trace_of }
import ./spreads { Spread }
import ./trees { Node, accounts_for, contradicts, explains, fits, is_above, is_child, seen_at }

pub data Generation {
  least: Size,
  most: Size,
  // The branches that this node might belong in, because it's missing the footage that would tell.
  maybe_under: List<NodeId>,
  // A flaw that it may have had from a lost source, if that would put it later than those do.
  maybe_had: FlawId?,
} where least <= most

pub fn Generation.label(self) -> Text {
  if @least == @most { "generation {@least}" } else { "generation {@least} to {@most}" }
}

fn Generation.has_warning(self) -> Bool { @maybe_under.size > 0 or @maybe_had is not none }

// A flaw that fits the tree and was passed on.
data Mark { flaw: FlawId, origin: Origin, spread: Spread }

// Where both nodes are surviving prints, the first lacks none of the host's copied flaws.
spec fn may_be_under(family: Family, node: Int, host: Int) -> Bool {
  if family.nodes.get(node)?.print is some(lower) and family.nodes.get(host)?.print is some(upper) {
    not lacks_copied_flaw_of(family.inspection.flaws, lower, upper)
  }
}

spec fn ends_below(family: Family, most: Int, hosts: [NodeId]) -> Bool {
  every host in hosts {
    host < family.ancestors.size and most > family.ancestors[host].size
  }
}

// It has one of `print`'s physical flaws copied, and that flaw fits the tree.
spec fn is_known_copy(family: Family, each: Int, print: Int) -> Bool {
  opaque
  any flaw in family.inspection.flaws {
    flaw.findings.get(print) is some(:physical)
      and flaw.findings.get(each) is some(:copied)
      and not contradicts(family.nodes, flaw.findings)
  }
}

// README.md's rule: `lower` is missing a spot where `upper` has a physical flaw, and neither it nor
// a known copy of it lacks one of `upper`'s copied flaws.
pub spec fn may_be_copy_of(family: Family, lower: Int, upper: Int) -> Bool {
  opaque
  flaws = family.inspection.flaws
  (any flaw in flaws {
    flaw.findings.get(upper) is some(:physical) and flaw.findings.get(lower) is some(:missing)
  })
    and not lacks_copied_flaw_of(flaws, lower, upper)
    and every each in 0..family.places.size {
      if is_known_copy(family, each, lower) { not lacks_copied_flaw_of(flaws, each, upper) }
    }
}

spec fn is_possible_source(family: Family, node: Int, host: Int) -> Bool {
  opaque
  family.nodes.get(node)?.print is some(lower)
    and family.nodes.get(host)?.print is some(upper)
    and may_be_copy_of(family, lower, upper)
    and not is_above(family.nodes, host, node)
}

spec fn are_apart(nodes: [Node], one: Int, other: Int) -> Bool {
  one != other and not is_above(nodes, one, other) and not is_above(nodes, other, one)
}

// The host, in another branch, passed on a flaw that fits the tree, and every print in the node's
// branch is missing that spot.
spec fn is_hidden_branch(family: Family, node: Int, host: Int) -> Bool {
  opaque
  nodes = family.nodes
  0 <= node < nodes.size and are_apart(nodes, node, host) and any flaw in family.inspection.flaws {
    (any first in 0..nodes.size {
      is_above(nodes, host, first) and accounts_for(nodes, flaw.findings, host, first)
    })
      and every each in node..node + 1 + nodes[node].descendants {
        seen_at(nodes, flaw.findings, each) is :missing
      }
  }
}

spec fn is_right_warning(family: Family, node: Int, hosts: [NodeId]) -> Bool {
  (every host: NodeId {
    if is_possible_source(family, node, host) { hosts.has(host) }
  })
    and every host in hosts {
      is_possible_source(family, node, host) or is_hidden_branch(family, node, host)
    }
}

// README.md's rule: the node's whole line is moved under the host, from where their lines part.
spec fn moved_generation(family: Family, earlier: [Generation], node: Int, host: Int) -> Int {
  opaque
  line = family.ancestors.get(node) else return 0
  depth = family.ancestors.get(host)?.size else return 0
  parting = line.find_last_where(above => is_above(family.nodes, above, host)) else return depth + 1
  shared = earlier.get(line[parting]) else return 0
  shared.most + (depth - shared.least) + (line.size - parting)
}

// The flaw fits the tree, and began on `source`, where nobody can see it. The node is a print
// that's missing the spot, or else it's that lost source and some print is.
spec fn is_hidden_flaw(family: Family, node: Int, id: Int, source: Int) -> Bool {
  opaque
  nodes = family.nodes
  flaw = family.inspection.flaws.get(id) else return false
  not flaw.findings.has(:physical)
    and (any first in 0..nodes.size { accounts_for(nodes, flaw.findings, source, first) })
    and if nodes.get(node)?.print is some(print) {
      flaw.findings.get(print) is some(:missing)
    } else {
      node == source and flaw.findings.has(:missing)
    }
}

// README.md's rule: the node's line is moved under the reel on which the flaw began, or if that's
// in its own line, the node goes down by one.
spec fn ends_at_flaw(family: Family, earlier: [Generation], node: Int, id: Int, most: Int) -> Bool {
  any source in 0..family.nodes.size {
    host = if are_apart(family.nodes, node, source) { source } else { node }
    is_hidden_flaw(family, node, id, source)
      and most == moved_generation(family, earlier, node, host)
  }
}

// A range ends at the latest generation that the node's parent, one of its hosts or the flaw that
// it may have had gives it.
spec fn is_right_range(
  family: Family,
  earlier: [Generation],
  node: Int,
  generation: Generation,
) -> Bool {
  opaque
  line = family.ancestors.get(node) else return false
  unmoved = if line.last() is some(parent) and earlier.get(parent) is some(above) {
    above.most + 1
  } else {
    0
  }

  generation.least == line.size
    and generation.most >= unmoved
    and (every host in generation.maybe_under {
      generation.most >= moved_generation(family, earlier, node, host)
    })
    and if generation.maybe_had is some(id) {
      ends_at_flaw(family, earlier, node, id, generation.most)
    } else {
      generation.most == unmoved or any host in generation.maybe_under {
        generation.most == moved_generation(family, earlier, node, host)
      }
    }
}

// **A warning names every print whose physical flaw missing footage may hide, and nothing that it
// doesn't hide. A range is just as wide as its warnings make it.**
pub spec fn are_generations_of(family: Family, generations: [Generation]) -> Bool {
  generations.size == family.nodes.size and every node, generation in generations {
    is_right_warning(family, node, generation.maybe_under)
      and is_right_range(family, generations[..node], node, generation)
      and ends_below(family, generation.most, generation.maybe_under)
  }
}

// **With no missing footage, every generation is exact and has no warning.**
pub proof fn only_missing_footage_widens_a_range(
  family: Family,
  generations: [Generation],
  node: NodeId,
) {
  require are_generations_of(family, generations), node < family.nodes.size
  require every flaw in family.inspection.flaws { not flaw.findings.has(:missing) }
  decreases node
  claim generations[node].least == generations[node].most
    and generations[node].maybe_under.size == 0
    and generations[node].maybe_had is none

  prove every host in generations[node].maybe_under {
    not is_possible_source(family, node, host) and not is_hidden_branch(family, node, host)
  } by {
    nothing_is_hidden(family, node, host)
  }

  if family.ancestors[node].last() is some(parent) {
    parent_is_one_higher(family, node, parent)
    only_missing_footage_widens_a_range(family, generations, parent)
  }
}

// **Missing footage is never taken as clean.** `supposed` is any tree for the same list with one
// missing finding read as copied. If that puts `lower` below the flaw's holder, with no new
// contradiction, then its warning and its range allow for it.
pub proof fn hidden_descent_is_allowed_for(
  family: Family,
  generations: [Generation],
  supposed: Family,
  id: FlawId,
  lower: PrintId,
  upper: PrintId,
) {
  spec flaws = family.inspection.flaws
  spec reread = supposed.inspection.flaws

  require are_generations_of(family, generations), id < flaws.size, reread.size == flaws.size
  require flaws[id].findings.get(upper) is some(:physical),
    flaws[id].findings.get(lower) is some(:missing)
  require supposed.places.size == family.places.size
  require every at, flaw in flaws {
    reread[at].findings
      == if at == id { flaw.findings.with_item_at(lower, :copied) } else { flaw.findings }
  }

  require is_above(supposed.nodes, supposed.places[upper], supposed.places[lower])
  require not is_above(family.nodes, family.places[upper], family.places[lower])
  require every at, flaw in flaws {
    if contradicts(supposed.nodes, reread[at].findings) { contradicts(family.nodes, flaw.findings) }
  }

  claim generations[family.places[lower]].maybe_under.has(family.places[upper])
  claim generations[family.places[lower]].most > generations[family.places[upper]].least

  supposed_descent_meets_the_rule(family, supposed, id, lower, upper)
}

pub proof fn copy_ends_later(
  family: Family,
  generations: [Generation],
  upper: NodeId,
  lower: NodeId,
) {
  require are_generations_of(family, generations), is_above(family.nodes, upper, lower)
  decreases lower
  claim generations[upper].most < generations[lower].most

  if family.ancestors[lower].last() is some(parent) and parent != upper {
    copy_ends_later(family, generations, upper, parent)
  }
}

// Returns the generation of each node. The top's begins at 0.
pub fn count_generations(family: Family, traces: [Trace]) -> List<Generation> {
  proved require are_traces_of(family, traces)
  claim are_generations_of(family, result)

  // **No print is said to belong under one whose copied flaws it demonstrably lacks.**
  claim every node, generation in result {
    every host in generation.maybe_under { may_be_under(family, node, host) }
  }

  // A range ends later than the first generation of all that it may belong under.
  claim every node, generation in result { generation.least == family.ancestors[node].size }
  claim every generation in result { ends_below(family, generation.most, generation.maybe_under) }

  marks = marks_by_source(family, traces)
  damage = family.inspection.physical_flaws_by_print()
  var generations = List<Generation>()
  for node in 0..family.nodes.size {
    invariant generations.size == node
    invariant every done, generation in generations {
      is_right_warning(family, done, generation.maybe_under)
    }

    invariant every done, generation in generations {
      generation.least == family.ancestors[done].size
        and ends_below(family, generation.most, generation.maybe_under)
        and every host in generation.maybe_under { may_be_under(family, done, host) }
    }

    var maybe_under = possible_sources(family, traces, damage, node)
    if family.parent(node) is some(parent) {
      maybe_under.append(possible_hosts(family, marks, node, parent))
    }

    maybe_under.sort()
    maybe_under.dedup()
    generations.push(range_for(family, marks, generations, node, maybe_under))
  }

  generations
}

// For a node that has a range and no warning of its own, the nearest above it that has one.
pub fn range_source(family: Family, generations: [Generation], node: NodeId) -> NodeId? {
  require node < family.nodes.size
  proved require are_generations_of(family, generations)
  claim (result is not none)
    == (generations[node].least < generations[node].most and not generations[node].has_warning())
  claim if result is some(source) {
    is_above(family.nodes, source, node)
      and generations[source].has_warning()
      and every between in source + 1..node {
        not (is_above(family.nodes, between, node) and generations[between].has_warning())
      }
  }

  generation = generations[node]
  if generation.least == generation.most or generation.has_warning() { return none }
  proof range_begins_at_a_warning(family, generations, node)
  family.ancestors[node].last_where(above => generations[above].has_warning())
}

fn marks_by_source(family: Family, traces: [Trace]) -> List<List<Mark>> {
  proved require are_traces_of(family, traces)
  claim are_marks_of(family, result)

  var marks = List.filled(family.nodes.size, List<Mark>())
  for flaw, traced in traces {
    if traced.origin is some(origin)
        and origin.first < origin.end
        and not traced.is_contradiction() {
      spread = Spread.new(family.inspection.flaws[flaw].findings)
      marks[origin.source].push(Mark { flaw, origin, spread })
    }
  }

  marks
}

fn range_for(
  family: Family,
  marks: [List<Mark>],
  earlier: [Generation],
  node: NodeId,
  take maybe_under: List<NodeId>,
) -> Generation {
  proved require are_marks_of(family, marks)
  claim result.maybe_under == old maybe_under and result.least == family.ancestors[node].size
  claim is_right_range(family, earlier, node, result)
    and ends_below(family, result.most, result.maybe_under)

  // If the parent belongs lower, so does this node.
  unmoved = if family.parent(node) is some(parent) { earlier[parent].most + 1 } else { 0 }
  var most = unmoved
  for host in maybe_under {
    most = max(most, generation_under(family, earlier, node, host))
  }

  (end, maybe_had) = allow_for_hidden_flaws(family, marks, earlier, node, most)
  Generation { least: family.ancestors[node].size, most: end, maybe_under, maybe_had }
}

// Returns where a range that reaches `most` has to end, and the flaw that makes that later, if any.
fn allow_for_hidden_flaws(
  family: Family,
  marks: [List<Mark>],
  earlier: [Generation],
  node: NodeId,
  most: Size,
) -> (Size, FlawId?) {
  proved require are_marks_of(family, marks)
  claim if result.1 is some(id) {
    result.0 > most and ends_at_flaw(family, earlier, node, id, result.0)
  } else {
    result.0 == most
  }

  var end = most, hidden: FlawId? = none
  for source, own in marks {
    is_in_line = family.holds(source, node) or family.holds(node, source)
    moved = generation_under(family, earlier, node, if is_in_line { node } else { source })
    if moved <= end { continue }
    mark = own.first_where(each => may_have_had(family, marks, node, each)) else continue
    prove is_hidden_flaw(family, node, mark.flaw, source)
    (end, hidden) = (moved, mark.flaw)
  }

  (end, hidden)
}

// Whether the node may have had this flaw from a lost source that the tree doesn't put above it.
fn may_have_had(family: Family, marks: [List<Mark>], node: NodeId, mark: Mark) -> Bool {
  claim if result and is_mark_of(family, mark.origin.source, mark) {
    is_hidden_flaw(family, node, mark.flaw, mark.origin.source)
  }

  if family.nodes[node].print is some(print) { return may_hide(family, marks, print, mark) }

  // If a print had this flaw of a lost source without another, that source would be two reels.
  flaws = family.inspection.flaws
  mark.origin.source == node and flaws[mark.flaw].prints_with(:missing).any(print => {
    marks[node].any(other => flaws[other.flaw].findings[print] is :absent)
      and not family.holds(family.places[print], node)
      and may_hide(family, marks, print, mark)
  })
}

// Whether the print's missing footage may have had this flaw copied, and that would change the
// tree. Even a flaw that's put down to its own missing footage may have come from above.
fn may_hide(family: Family, marks: [List<Mark>], print: PrintId, mark: Mark) -> Bool {
  claim if result {
    family.inspection.flaws.get(mark.flaw) is some(flaw)
      and flaw.findings.get(print) is some(:missing)
      and not flaw.findings.has(:physical)
  }

  (node, source) = (family.places[print], mark.origin.source)
  findings = family.inspection.flaws[mark.flaw].findings
  if findings[print] is not :missing or mark.origin.reaches(node) or findings.has(:physical) {
    return false
  }

  // It can only come to clash with a flaw that began in the source's line or in the print's.
  supposed = mark.spread.with_bearer(print)
  for _, reel in reverse family.ancestors[node] + [node] + family.ancestors[source] + [source] {
    if marks[reel].any(other => supposed.relation_to(other.spread) is :clashing) { return false }
  }

  // If no print in the branch that holds them both lacks it, it could have come from there.
  shared = family.ancestors[node].last_where(above => family.holds(above, source)) else 0
  family.prints_in(shared).any(each => findings[each] is :absent)
}

// The node's generation if its line were moved under `host`, from where their two lines part.
fn generation_under(family: Family, earlier: [Generation], node: NodeId, host: NodeId) -> Size {
  claim result == moved_generation(family, earlier, node, host)
  claim host < family.ancestors.size and result > family.ancestors[host].size

  line = family.ancestors[node]
  depth = family.ancestors[host].size
  parting = line.find_last_where(above => above < host < family.end(above)) else return depth + 1

  // If the branch that holds them both belongs lower, they go down with it.
  shared = earlier[line[parting]]
  depth + (line.size - parting) + (shared.most - shared.least)
}

// The surviving prints that the one at `node` may have been copied from, since it's missing a spot
// where they have a physical flaw. No other print need show that flaw, and they may be anywhere in
// the tree, even below it. Those above it are left out, as it's under them already.
fn possible_sources(
  family: Family,
  traces: [Trace],
  damage: [List<FlawId>],
  node: NodeId,
) -> List<NodeId> {
  proved require are_traces_of(family, traces) and is_damage_of(family.inspection, damage)
  claim every host in result { may_be_under(family, node, host) }
  claim every host: NodeId { result.has(host) == is_possible_source(family, node, host) }

  print = family.nodes[node].print else return []
  copies = known_copies(family, traces, damage, print)
  var sources = List<NodeId>()
  for upper, host in family.places {
    invariant every each: NodeId {
      sources.has(each)
        == (is_possible_source(family, node, each)
          and family.nodes.get(each)?.print is some(done)
          and done < upper)
    }

    is_source = family.inspection.may_descend(print, upper)
      and copies.all(each => family.inspection.may_descend(each, upper))
      and family.inspection.tally(damage[upper], print, :missing) > 0
    proof source_test_is_the_rule(family, damage, copies, print, upper)
    if is_source and not family.ancestors[node].has(host) { sources.push(host) }
  }

  sources
}

// Prints with its own damage copied would have to go with it. Its other descendants needn't.
fn known_copies(
  family: Family,
  traces: [Trace],
  damage: [List<FlawId>],
  print: PrintId,
) -> List<PrintId> {
  proved require are_traces_of(family, traces) and is_damage_of(family.inspection, damage)
  claim every each: PrintId {
    result.has(each) == (each < family.places.size and is_known_copy(family, each, print))
  }

  passed_on = damage[print].filter(id => not traces[id].is_contradiction())
  proof known_copies_are_found(family, print, passed_on)
  family.prints_in(family.places[print])
    .filter(each => family.inspection.tally(passed_on, each, :copied) > 0)
}

// The nodes below `parent` to which the whole of `branch` could be moved.
fn possible_hosts(
  family: Family,
  marks: [List<Mark>],
  branch: NodeId,
  parent: NodeId,
) -> List<NodeId> {
  proved require are_marks_of(family, marks)
  proved require is_child(family.nodes, parent, branch) or are_apart(family.nodes, branch, parent)
  claim every host in result { may_be_under(family, branch, host) }
  claim every host in result { is_hidden_branch(family, branch, host) }

  var hosts = List<NodeId>()
  for host in family.children(parent) {
    if host != branch and could_host(family, marks[host], marks[parent], host, branch) {
      hosts.push(host)
      hosts.append(possible_hosts(family, marks, branch, host))
    }
  }

  hosts
}

// Whether the branch agrees with all that the host's earliest marked copy received, both from the
// host and from the host's parent.
fn could_host(family: Family, own: [Mark], parents: [Mark], host: NodeId, branch: NodeId) -> Bool {
  proved require are_apart(family.nodes, branch, host)
  proved require every mark in own { is_mark_of(family, host, mark) }
  claim if result {
    may_be_under(family, branch, host) and is_hidden_branch(family, branch, host)
  }

  earliest = own.map(mark => mark.origin.first).min() else return false
  prints = family.prints_in(branch)
  if family.nodes[host].print is some(upper)
      and not prints.all(print => family.inspection.may_descend(print, upper)) {
    return false
  }

  // A flaw that fits the tree isn't copied outside its source's branch, so here it's missing.
  prove every mark in own {
    if every print in prints {
      family.inspection.flaws.get(mark.flaw)?.findings.get(print) is some(:copied | :missing)
    } {
      is_hidden_branch(family, branch, host)
    }
  }

  own.all(mark => agrees(family, prints, mark, earliest))
    and parents.all(mark => agrees(family, prints, mark, earliest))
}

// Whether these prints could stand where `node` does, as far as one flaw tells.
fn agrees(family: Family, prints: [PrintId], mark: Mark, node: NodeId) -> Bool {
  findings = family.inspection.flaws[mark.flaw].findings
  if mark.origin.reaches(node) {
    not prints.any(print => findings[print].rules_out_inheriting())
  } else {
    not prints.any(print => findings[print] is :copied)
  }
}
