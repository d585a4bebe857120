// Finds a tree in which every clue began once and was passed to all later copies.
//
// It works from the top down. A flaw that no print of a group lacks can have begun at the head of
// that group, so it's settled there. The flaws that are left tie the prints into smaller groups,
// which are the branches. If a group can't be taken apart, no tree explains all of the clues.
part conflicts, proofs/grouping_fits, proofs/grouping_succeeds

import bitset { BitSet }
import graph
import ./clues { Clue, ClueId, are_clues_of, are_coherent, gather, is_coherent, is_regular }
import ./histories { History, flaw_begins_once, flaws_are_inherited, has_history }
import ./inspection { Finding, Flaw, Inspection, PrintId, lacks_copied_flaw_of }
import ./trees {
  Node, accounts_for, contradicts, ends_in_prints, explains, fits, is_above, is_accident, is_nested,
  is_one_tree, respects_copied_flaws, times_placed,
}

spec fn nodes_within(nodes: [Node], prints: [PrintId]) -> Bool {
  every node in nodes {
    if node.print is some(print) { prints.has(print) }
  }
}

spec fn parts_within(parts: [Group], prints: [PrintId]) -> Bool {
  every part in parts {
    part.prints.size > 0 and every print in part.prints { prints.has(print) }
  }
}

spec fn times_grouped(parts: [Group], print: PrintId) -> Int {
  parts.sum(part => part.prints.count_of(print))
}

spec fn may_head(flaws: [Flaw], head: PrintId, prints: [PrintId]) -> Bool {
  prints.has(head) and every print in prints { not lacks_copied_flaw_of(flaws, print, head) }
}

// Some prints, and those of their clues that aren't settled yet.
data Group { prints: List<PrintId>, open: List<ClueId> }

data Fork { head: PrintId?, branches: List<Group> }

// Returns a tree that explains every clue if there is one. Otherwise it follows the clues that
// win their conflicts.
pub fn likely_tree(inspection: Inspection) -> List<Node> {
  claim is_one_tree(result) and ends_in_prints(result)
  claim respects_copied_flaws(inspection.flaws, result)
  claim every print: PrintId {
    times_placed(result, print) == Int(print < inspection.prints.size)
  }

  claim if has_history(inspection.flaws) {
    every flaw in inspection.flaws { not contradicts(result, flaw.findings) }
  }

  clues = gather(inspection)
  proof real_list_never_sticks(inspection, clues)
  if arrange(inspection, clues) is some(tree) {
    prove every flaw in inspection.flaws {
      if has_history(inspection.flaws) { not contradicts(tree, flaw.findings) }
    } by {
      uncopied_flaw_fits(inspection.flaws, tree, flaw.findings)
    }

    return tree
  }

  followed = clues_to_follow(inspection, clues).map(at => clues[at])
  arrange(inspection, followed) else panic("the clues that are followed have a tree")
}

fn arrange(inspection: Inspection, clues: [Clue]) -> List<Node>? {
  proved require are_coherent(clues, inspection.prints.size)
  claim if never_sticks(inspection.flaws, clues) { result is not none }
  claim if result is some(tree) { is_one_tree(tree) and ends_in_prints(tree) }
  claim if result is some(tree) { respects_copied_flaws(inspection.flaws, tree) }
  claim if result is some(tree) {
    every print: PrintId {
      times_placed(tree, print) == Int(print < inspection.prints.size)
    }
  }

  claim if result is some(tree) {
    every clue in clues { explains(tree, clue.findings) }
  }

  everything = Group { prints: inspection.print_ids(), open: List.filled_by(clues.size, at => at) }
  grow(inspection, clues, everything)
}

fn grow(inspection: Inspection, clues: [Clue], group: Group) -> List<Node>? {
  proved require group.prints.size > 0 and has_no_repeats(group.prints)
  proved require has_its_bearers(clues, group.prints, group.open)
  claim if result is some(tree) { is_one_tree(tree) and ends_in_prints(tree) }
  claim if result is some(tree) {
    respects_copied_flaws(inspection.flaws, tree) and nodes_within(tree, group.prints)
  }

  claim if result is some(tree) {
    every print: PrintId { times_placed(tree, print) == group.prints.count_of(print) }
  }

  claim if result is some(tree) { explains_all(tree, clues, group.open) }
  claim if never_sticks(inspection.flaws, clues) { result is not none }

  fork = try find_fork(inspection, clues, group)

  var below = List<Node>()
  for at, branch in fork.branches {
    invariant is_nested(below) and ends_in_prints(below)
    invariant every each in group.open { is_followed(clues[each].findings, each, fork, at, below) }
    invariant every print: PrintId {
      times_placed(below, print) == times_grouped(fork.branches[..at], print)
    }

    grown = try grow(inspection, clues, branch)
    prove every each in group.open {
      is_followed(clues[each].findings, each, fork, at + 1, below + grown)
    } by {
      branch_follows_clue(clues, each, fork, at, below, grown)
    }

    below.append(grown)
  }

  top = Node { print: fork.head, descendants: below.size }
  prove every each in group.open { explains([top] + below, clues[each].findings) } by {
    head_completes_clue(clues, each, fork, top, below)
  }

  [top] + below
}

// Searches as `grow` does, without building the tree. If a group can't be taken apart, it returns
// that group's open clues, which conflict whatever the other clues say.
fn find_conflict(inspection: Inspection, clues: [Clue], group: Group) -> List<ClueId>? {
  proved require has_no_repeats(group.prints) and has_its_bearers(clues, group.prints, group.open)

  fork = find_fork(inspection, clues, group) else return group.open
  for branch in fork.branches {
    if branch.open.size > 0 and find_conflict(inspection, clues, branch) is some(found) {
      return found
    }
  }

  none
}

// The order of the three tries matters. A print heads a group only if its physical flaws tie that
// group together, and a lost source with one copy is supposed only if that copy can't be the head.
fn find_fork(inspection: Inspection, clues: [Clue], group: Group) -> Fork? {
  proved require has_no_repeats(group.prints) and has_its_bearers(clues, group.prints, group.open)
  claim if never_sticks(inspection.flaws, clues) and group.prints.size > 0 { result is not none }
  claim if result is some(fork) { is_sound_fork(clues, group.open, fork.head, fork.branches) }
  claim if result is some(fork) { parts_within(fork.branches, group.prints) }
  claim if result is some(fork) and fork.head is some(head) {
    may_head(inspection.flaws, head, group.prints)
  }

  claim if result is some(fork) {
    every print: PrintId {
      Int(fork.head == some(print)) + times_grouped(fork.branches, print)
        == group.prints.count_of(print)
    }
  }

  prints = BitSet.of(group.prints)
  open = group.open.filter(at => not suits_lost_head(clues[at], prints))
  parts = split(clues, group.prints, open)
  proof lost_head_deals_with_clues(clues, group, open, parts)
  if parts.size > 1 { return Fork { head: none, branches: parts } }

  spec needs_head =
    never_sticks(inspection.flaws, clues) and group.prints.size > 0 and open.size == group.open.size
  prove if needs_head {
    holds_together(clues, group)
      and any head in group.prints { is_true_head(inspection.flaws, clues, group, head) }
  } by {
    unsplit_group_has_a_head(inspection.flaws, clues, group, parts[0])
  }

  for print in group.prints {
    if branches_under(inspection, clues, group, print) is some(branches) {
      return Fork { head: print, branches }
    }
  }

  if open.size < group.open.size { Fork { head: none, branches: parts } } else { none }
}

fn suits_lost_head(clue: Clue, prints: BitSet) -> Bool {
  clue.holder is none and clue.is_lacked_by_none(prints)
}

// Returns the copies of `head`, earliest first, or none if it can't head the group. A reel gathers
// damage between one copy and the next, so each round settles the next of its flaws, and lets go
// of the copies that were made before any more.
fn branches_under(
  inspection: Inspection,
  clues: [Clue],
  group: Group,
  head: PrintId,
) -> List<Group>? {
  require group.prints.has(head)
  proved require has_no_repeats(group.prints) and has_its_bearers(clues, group.prints, group.open)
  claim if holds_together(clues, group) and is_true_head(inspection.flaws, clues, group, head) {
    result is not none
  }

  claim if result is some(copies) { is_sound_fork(clues, group.open, head, copies) }
  claim if result is some(copies) {
    parts_within(copies, group.prints) and may_head(inspection.flaws, head, group.prints)
  }

  claim if result is some(copies) {
    every print: PrintId {
      Int(head == print) + times_grouped(copies, print) == group.prints.count_of(print)
    }
  }

  if not group.prints.all(print => inspection.may_descend(print, head)) { return none }
  if group.open.any(at => clues[at].findings[head] is :copied) { return none }

  var branches = List<Group>(), later = group
  while later.prints.size > 1 {
    invariant if holds_together(clues, group) {
      holds_together(clues, later) or settles_any(clues, later, head)
    }

    invariant later.prints.has(head) and every at in later.open { group.open.has(at) }
    invariant parts_within(branches, group.prints)
      and every print in later.prints { group.prints.has(print) }
    invariant has_its_bearers(clues, later.prints, later.open)
      and have_their_bearers(clues, branches)
    invariant every at in group.open { is_in_hand(clues[at].findings, at, head, branches, later) }
    invariant every print: PrintId {
      later.prints.count_of(print) + times_grouped(branches, print) == group.prints.count_of(print)
    }

    prints = BitSet.of(later.prints)
    open = later.open.filter(at => {
      not (clues[at].may_begin_on(head) and clues[at].is_lacked_by_none(prints))
    })

    prove if holds_together(clues, later) and can_release_copies(clues, group.open, head) {
      settles_any(clues, later, head)
    } by {
      prove every print: PrintId {
        times_grouped(branches, print) >= 0 and later.prints.count_of(print) <= 1
      }

      prove is_knot(clues, later)
      unfold can_release_copies(clues, group.open, head)
    }

    prove if settles_any(clues, later, head) { open.size < later.open.size }
    if open.size == later.open.size { return none }

    (parts, rest) = next_copies(clues, later.prints, open, head)
    prove is_left_open(clues, later, head, open)
    prove every print in later.prints { times_grouped(branches, print) == 0 }
    prove every at in group.open {
      is_in_hand(clues[at].findings, at, head, branches + parts, rest)
    } by {
      round_keeps_clue_in_hand(clues, at, head, branches, later, open, parts, rest)
    }

    branches.append(parts)
    later = rest
  }

  prove every at in group.open { is_dealt_with(clues[at].findings, at, head, branches) } by {
    last_round_deals_with_clue(clues, at, head, branches, later)
  }

  branches
}

// Returns the copies that the open clues don't tie to `head`, and the prints that stay with it.
fn next_copies(
  clues: [Clue],
  prints: [PrintId],
  open: [ClueId],
  head: PrintId,
) -> (List<Group>, Group) {
  proved require has_its_bearers(clues, prints, open)
  claim parts_within(result.0, prints)
    and result.1.prints.has(head)
    and every print in result.1.prints { prints.has(print) }
  claim every print: PrintId {
    times_grouped(result.0, print) + result.1.prints.count_of(print) == prints.count_of(print)
  }

  claim holds_together(clues, result.1) or settles_any(clues, result.1, head)
  claim have_their_bearers(clues, result.0)
    and has_its_bearers(clues, result.1.prints, result.1.open)
  claim if every at in open { clues[at].findings.get(head) is not some(:copied) } {
    every at in open { result.1.open.has(at) or is_open_in(result.0, at) }
  }

  var parts = split(clues, prints, open)
  own = parts.find_where(part => part.prints.has(head)) else panic("every print is in a part")
  var later = parts.remove(own)
  prove every at in open { later.open.has(at) or is_open_in(parts, at) }
  if later.prints.size == 1 and sole_late_copy(clues, parts, head) is some(position) {
    prove every at in later.open { clues[at].findings.get(head) is some(:copied) } by {
      only_bearers_show(clues[at])
    }

    later = parts.remove(position)
    later.prints.push(head)
  }

  (parts, later)
}

// Finds the one part whose own flaws all lie in footage that `head` is missing. They may have been
// physical there, so they're no reason to suppose a lost source in between. If there are several
// such parts, nothing says which was made from `head` itself.
fn sole_late_copy(clues: [Clue], parts: [Group], head: PrintId) -> Size? {
  claim if result is some(position) {
    parts.get(position) is some(part) and has_late_flaw(clues, part, head)
  }

  var found = List<Size>()
  for position, part in parts {
    prints = BitSet.of(part.prints)
    own = part.open.filter(at => suits_lost_head(clues[at], prints))
    if own.size > 0 and own.all(at => clues[at].may_begin_on(head)) { found.push(position) }
  }

  if found.size == 1 { found[0] } else { none }
}

// Separates the prints into the smallest groups that keep each open clue's bearers together.
fn split(clues: [Clue], prints: [PrintId], open: [ClueId]) -> List<Group> {
  proved require has_its_bearers(clues, prints, open)
  claim parts_within(result, prints)
  claim every print: PrintId { times_grouped(result, print) == prints.count_of(print) }
  claim have_their_bearers(clues, result) and every part in result { holds_together(clues, part) }
  claim every at: ClueId { is_open_in(result, at) == open.has(at) }

  var tied = tie_bearers(clues, open)
  spec ties = tied
  var parts = List<Group>(), positions = Map<Int, Size>()
  for done, print in prints {
    invariant every each: Int { tied.smallest_in_set(each) == ties.smallest_in_set(each) }
    invariant parts_within(parts, prints) and every part in parts { part.open.size == 0 }
    invariant every each: PrintId { times_grouped(parts, each) == prints[..done].count_of(each) }
    invariant are_filed(prints[..done], ties, positions, parts) and are_sets(ties, positions, parts)

    position = positions.get_or_insert(tied.find(print), parts.size)
    if position == parts.size { parts.push(Group { prints: [], open: [] }) }
    parts[position].prints.push(print)
  }

  for done, at in open {
    invariant every each: Int { tied.smallest_in_set(each) == ties.smallest_in_set(each) }
    invariant parts_within(parts, prints)
    invariant every each: PrintId { times_grouped(parts, each) == prints.count_of(each) }
    invariant are_filed(prints, ties, positions, parts) and are_sets(ties, positions, parts)
    invariant have_their_bearers(clues, parts)
    invariant every each: ClueId { is_open_in(parts, each) == open[..done].has(each) }

    position =
      positions.get(tied.find(clues[at].bearers[0])) else panic("a bearer is in its clue's group")
    prove every bearer in clues[at].bearers { parts[position].prints.has(bearer) }
    parts[position].open.push(at)
  }

  prove every position in 0..parts.size { holds_together(clues, parts[position]) } by {
    set_holds_together(clues, open, ties, positions, parts, position)
  }

  parts
}

fn tie_bearers(clues: [Clue], open: [ClueId]) -> graph.UnionFind {
  claim every at in open {
    clues.get(at) is some(clue) and are_tied(result, clue.bearers[0], clue.bearers)
  }

  claim ties_no_more(clues, open, result)

  // In a long line of copies, nearly every clue's bearers are already within one large set. This
  // has prints that are known to be in that set, so that those clues take no work.
  var tied = graph.UnionFind.new(), core = BitSet.new()
  for done, at in open {
    invariant every each in open[..done] {
      clues.get(each) is some(clue) and are_tied(tied, clue.bearers[0], clue.bearers)
    }

    invariant ties_no_more(clues, open, tied) and is_one_set(tied, core)

    (bearers, shown) = (clues[at].bearers, clues[at].spread.bearers)
    if core.has_all(shown) { continue }

    for count, bearer in bearers {
      // The earlier clues' bearers stay tied.
      invariant every each in open[..done] {
        clues.get(each) is some(clue) and are_tied(tied, clue.bearers[0], clue.bearers)
      }

      invariant are_tied(tied, bearers[0], bearers[..count]) and ties_no_more(clues, open, tied)
      invariant is_one_set(tied, core)

      _ = tied.union(bearers[0], bearer)
    }

    if core.has_any(shown) {
      core.add_all(shown)
    } else if bearers.size > core.count() {
      core = shown
    }
  }

  tied
}
