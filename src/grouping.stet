// Finds a tree in which every clue began once and was passed to all later copies.
//
// It works from the top down. A flaw that no print of a group lacks can have begun at the head of
// that group, so it's settled there. The flaws that are left tie the prints into smaller groups,
// which are the branches. If a group can't be taken apart, no tree explains all of the clues.
import graph
import ./clues { Clue, by_trust, gather }
import ./inspection { Flaw, Inspection, PrintId, lacks_copied_flaw_of }
import ./trees { Node, ends_in_prints, is_nested, is_one_tree, respects_copied_flaws, times_placed }

spec fn nodes_within(nodes: [Node], prints: [PrintId]) -> Bool {
  every node in nodes {
    if node.print is some(print) { prints.has(print) }
  }
}

spec fn parts_within(parts: [Group], prints: [PrintId]) -> Bool {
  every part in parts {
    part.prints.size > 0 and every print in part.prints { prints.has(print) }
  }
}

spec fn times_grouped(parts: [Group], print: PrintId) -> Int {
  parts.sum(part => part.prints.count_of(print))
}

spec fn may_head(flaws: [Flaw], head: PrintId, prints: [PrintId]) -> Bool {
  prints.has(head) and every print in prints { not lacks_copied_flaw_of(flaws, print, head) }
}

// Some prints, and the positions of their clues that aren't settled yet.
data Group { prints: List<PrintId>, open: List<Size> }

data Fork { head: PrintId?, branches: List<Group> }

// Returns a tree that explains every clue if there is one. Otherwise it takes the clues in order of
// trust, and passes over each that conflicts with those already taken.
pub fn likely_tree(inspection: Inspection) -> List<Node> {
  claim is_one_tree(result) and ends_in_prints(result)
  claim respects_copied_flaws(inspection.flaws, result)
  claim every print: PrintId {
    times_placed(result, print) == Int(print < inspection.prints.size)
  }

  clues = gather(inspection)
  if arrange(inspection, clues) is some(tree) { return tree }

  var kept = List<Clue>()
  keep_compatible(inspection, by_trust(clues), edit kept)
  arrange(inspection, kept) else panic("the clues that were kept have a tree")
}

// Trying half at a time has the same result as one at a time, and is much quicker when most fit.
fn keep_compatible(inspection: Inspection, candidates: [Clue], edit kept: List<Clue>) {
  before = kept.size
  kept.extend(candidates)
  if arrange(inspection, kept) is not none { return }

  kept.truncate(before)
  if candidates.size > 1 {
    half = candidates.size / 2
    keep_compatible(inspection, candidates[..half], edit kept)
    keep_compatible(inspection, candidates[half..], edit kept)
  }
}

fn arrange(inspection: Inspection, clues: [Clue]) -> List<Node>? {
  claim if result is some(tree) {
    every print: PrintId {
      times_placed(tree, print) == Int(print < inspection.prints.size)
    }
  }

  everything = Group { prints: inspection.print_ids(), open: List.filled_by(clues.size, at => at) }
  grow(inspection, clues, everything)
}

fn grow(inspection: Inspection, clues: [Clue], group: Group) -> List<Node>? {
  proved require group.prints.size > 0
  claim if result is some(tree) { is_one_tree(tree) and ends_in_prints(tree) }
  claim if result is some(tree) {
    respects_copied_flaws(inspection.flaws, tree) and nodes_within(tree, group.prints)
  }

  claim if result is some(tree) {
    every print: PrintId { times_placed(tree, print) == group.prints.count_of(print) }
  }

  fork = try find_fork(inspection, clues, group)
  var below = List<Node>()
  for at, branch in fork.branches {
    invariant is_nested(below) and ends_in_prints(below)
    invariant every print: PrintId {
      times_placed(below, print) == times_grouped(fork.branches[..at], print)
    }

    below.append(try grow(inspection, clues, branch))
  }

  [Node { print: fork.head, descendants: below.size }] + below
}

// The order of the three tries matters. A print heads a group only if its physical flaws tie that
// group together, and a lost source with one copy is supposed only if that copy can't be the head.
fn find_fork(inspection: Inspection, clues: [Clue], group: Group) -> Fork? {
  claim if result is some(fork) { parts_within(fork.branches, group.prints) }
  claim if result is some(fork) and fork.head is some(head) {
    may_head(inspection.flaws, head, group.prints)
  }

  claim if result is some(fork) {
    every print: PrintId {
      Int(fork.head == some(print)) + times_grouped(fork.branches, print)
        == group.prints.count_of(print)
    }
  }

  open = group.open.filter(at => not suits_lost_head(clues[at], group))
  parts = split(clues, group.prints, open)
  if parts.size > 1 { return Fork { head: none, branches: parts } }

  for print in group.prints {
    if branches_under(inspection, clues, group, print) is some(branches) {
      return Fork { head: print, branches }
    }
  }

  if open.size < group.open.size { Fork { head: none, branches: parts } } else { none }
}

fn suits_lost_head(clue: Clue, group: Group) -> Bool {
  clue.holder is none and clue.is_lacked_by_none(group.prints)
}

// Returns the copies of `head`, earliest first, or none if it can't head the group. A reel gathers
// damage between one copy and the next, so each round settles the next of its flaws, and lets go
// of the copies that were made before any more.
fn branches_under(
  inspection: Inspection,
  clues: [Clue],
  group: Group,
  head: PrintId,
) -> List<Group>? {
  require group.prints.has(head)
  claim if result is some(copies) {
    parts_within(copies, group.prints) and may_head(inspection.flaws, head, group.prints)
  }

  claim if result is some(copies) {
    every print: PrintId {
      Int(head == print) + times_grouped(copies, print) == group.prints.count_of(print)
    }
  }

  if not group.prints.all(print => inspection.may_descend(print, head)) { return none }
  if group.open.any(at => clues[at].findings[head] is :copied) { return none }

  var branches = List<Group>(), later = group
  while later.prints.size > 1 {
    invariant later.prints.has(head)
    invariant every print: PrintId {
      later.prints.count_of(print) + times_grouped(branches, print) == group.prints.count_of(print)
    }

    open = later.open.filter(at => {
      not (clues[at].may_begin_on(head) and clues[at].is_lacked_by_none(later.prints))
    })

    if open.size == later.open.size { return none }

    var parts = split(clues, later.prints, open)
    own = parts.find_where(part => part.prints.has(head)) else panic("every print is in a part")
    later = parts.remove(own)
    if later.prints.size == 1 and sole_late_copy(clues, parts, head) is some(at) {
      later = parts.remove(at)
      later.prints.push(head)
    }

    branches.append(parts)
  }

  branches
}

// Finds the one part whose own flaws all lie in footage that `head` is missing. They may have been
// physical there, so they're no reason to suppose a lost source in between. If there are several
// such parts, nothing says which was made from `head` itself.
fn sole_late_copy(clues: [Clue], parts: [Group], head: PrintId) -> Size? {
  var found = List<Size>()
  for position, part in parts {
    own = part.open.filter(at => suits_lost_head(clues[at], part))
    if own.size > 0 and own.all(at => clues[at].may_begin_on(head)) { found.push(position) }
  }

  if found.size == 1 { found[0] } else { none }
}

// Separates the prints into the smallest groups that keep each open clue's bearers together.
fn split(clues: [Clue], prints: [PrintId], open: [Size]) -> List<Group> {
  claim parts_within(result, prints)
  claim every print: PrintId { times_grouped(result, print) == prints.count_of(print) }

  var tied = graph.UnionFind.new()
  for at in open {
    for bearer in clues[at].bearers { _ = tied.union(clues[at].bearers[0], bearer) }
  }

  var parts = List<Group>(), positions = Map<Int, Size>()
  for print in prints {
    position = positions.get_or_insert(tied.find(print), parts.size)
    if position == parts.size { parts.push(Group { prints: [], open: [] }) }
    parts[position].prints.push(print)
  }

  for at in open {
    position =
      positions.get(tied.find(clues[at].bearers[0])) else panic("a bearer is in its clue's group")
    parts[position].open.push(at)
  }

  parts
}
