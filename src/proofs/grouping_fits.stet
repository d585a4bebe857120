// Why a tree that the search finds explains every clue that it was given.
//
// At each fork, a clue either goes down into one branch or is settled on the head. In the first
// case the branch's accident still explains it in the whole tree, since no other branch shows it.
// In the second, the accident happened to the head, just before one of its branches was made.
part of grouping

// The group has every print that shows one of its open clues.
spec fn has_its_bearers(clues: [Clue], prints: [PrintId], open: [ClueId]) -> Bool {
  every at in open {
    clues.get(at) is some(clue)
      and is_coherent(clue)
      and every bearer in clue.bearers { prints.has(bearer) }
  }
}

spec fn have_their_bearers(clues: [Clue], parts: [Group]) -> Bool {
  every part in parts { has_its_bearers(clues, part.prints, part.open) }
}

spec fn has_no_repeats(prints: [PrintId]) -> Bool {
  every print: PrintId { prints.count_of(print) <= 1 }
}

spec fn is_open_in(parts: [Group], at: ClueId) -> Bool {
  any part in parts { part.open.has(at) }
}

spec fn allows(findings: [Finding], print: Int, expected: Finding) -> Bool {
  seen = findings.get(print) else :missing
  seen is :missing or seen == expected
}

spec fn all_allow(
  findings: [Finding],
  prints: [PrintId],
  head: PrintId?,
  expected: Finding,
) -> Bool {
  every print in prints { head == some(print) or allows(findings, print, expected) }
}

// The flaw could have begun on the head just before branch `first` was made.
spec fn is_settled_before(
  findings: [Finding],
  head: PrintId?,
  branches: [Group],
  first: Int,
) -> Bool {
  (if head is some(print) { allows(findings, print, :physical) } else { first == 0 })
    and every at, branch in branches {
      all_allow(findings, branch.prints, head, if at < first { :absent } else { :copied })
    }
}

spec fn is_dealt_with(findings: [Finding], at: ClueId, head: PrintId?, branches: [Group]) -> Bool {
  opaque
  is_open_in(branches, at)
    or any first in 0..branches.size + 1 { is_settled_before(findings, head, branches, first) }
}

spec fn is_sound_fork(clues: [Clue], open: [ClueId], head: PrintId?, branches: [Group]) -> Bool {
  have_their_bearers(clues, branches) and every at in open {
    clues.get(at) is some(clue) and is_dealt_with(clue.findings, at, head, branches)
  }
}

// The same partway through `branches_under`, when the later copies haven't been separated yet.
spec fn is_in_hand(
  findings: [Finding],
  at: ClueId,
  head: PrintId,
  branches: [Group],
  later: Group,
) -> Bool {
  opaque
  later.open.has(at)
    or is_open_in(branches, at)
    or (all_allow(findings, later.prints, head, :copied)
      and any first in 0..branches.size + 1 { is_settled_before(findings, head, branches, first) })
}

spec fn settles_on(clue: Clue, head: PrintId?, prints: [PrintId]) -> Bool {
  (every print in prints { clue.findings.get(print) is not some(:absent) })
    and if clue.holder is none {
      if head is some(print) { clue.findings.get(print) is some(:missing) }
    } else {
      clue.holder == head
    }
}

// `open` has the group's clues that can't be settled on this head.
spec fn is_left_open(clues: [Clue], group: Group, head: PrintId?, open: [ClueId]) -> Bool {
  every at: ClueId {
    open.has(at)
      == (group.open.has(at)
        and clues.get(at) is some(clue)
        and not settles_on(clue, head, group.prints))
  }
}

proof fn only_bearers_show(clue: Clue) {
  require is_coherent(clue)
  claim every print: PrintId {
    clue.bearers.has(print) or allows(clue.findings, print, :absent)
  }

  claim any print in clue.bearers { clue.findings.get(print) is some(:copied) }
}

proof fn lost_head_deals_with_clues(clues: [Clue], group: Group, open: [ClueId], parts: [Group]) {
  require has_its_bearers(clues, group.prints, group.open), is_left_open(clues, group, none, open)
  require parts_within(parts, group.prints), have_their_bearers(clues, parts)
  require every at in open { is_open_in(parts, at) }
  claim is_sound_fork(clues, group.open, none, parts)

  prove every at in group.open { is_dealt_with(clues[at].findings, at, none, parts) } by {
    if not open.has(at) { prove is_settled_before(clues[at].findings, none, parts, 0) }
  }
}

proof fn round_keeps_clue_in_hand(
  clues: [Clue],
  at: ClueId,
  head: PrintId,
  branches: [Group],
  before: Group,
  open: [ClueId],
  parts: [Group],
  after: Group,
) {
  require at < clues.size

  spec findings = clues[at].findings

  require is_in_hand(findings, at, head, branches, before)
  require has_its_bearers(clues, before.prints, before.open),
    is_left_open(clues, before, head, open)
  require every print in before.prints { times_grouped(branches, print) == 0 }
  require parts_within(parts, before.prints),
    every print in after.prints { before.prints.has(print) }
  require every each in open { after.open.has(each) or is_open_in(parts, each) }

  claim is_in_hand(findings, at, head, branches + parts, after)

  if not open.has(at) and not is_open_in(branches, at) {
    if before.open.has(at) {
      prove is_settled_before(findings, head, branches, branches.size)
    }

    prove every first in 0..branches.size + 1 {
      if is_settled_before(findings, head, branches, first) {
        is_settled_before(findings, head, branches + parts, first)
      }
    }
  }
}

// No clue is left open with the head alone, since each is copied in some other print.
proof fn last_round_deals_with_clue(
  clues: [Clue],
  at: ClueId,
  head: PrintId,
  branches: [Group],
  later: Group,
) {
  require at < clues.size

  spec findings = clues[at].findings

  require is_in_hand(findings, at, head, branches, later), findings.get(head) is not some(:copied)
  require has_its_bearers(clues, later.prints, later.open),
    later.prints.size <= 1,
    later.prints.has(head)

  claim is_dealt_with(findings, at, head, branches)
}

spec fn are_tied(ties: graph.UnionFind, first: PrintId, prints: [PrintId]) -> Bool {
  every print in prints { ties.smallest_in_set(print) == ties.smallest_in_set(first) }
}

spec fn is_one_set(ties: graph.UnionFind, prints: BitSet) -> Bool {
  every one: PrintId {
    every other: PrintId {
      if prints.has(one) and prints.has(other) {
        ties.smallest_in_set(one) == ties.smallest_in_set(other)
      }
    }
  }
}

// Each print is in the part that's kept for its set.
spec fn are_filed(
  prints: [PrintId],
  ties: graph.UnionFind,
  positions: Map<Int, Size>,
  parts: [Group],
) -> Bool {
  every print in prints {
    positions.get(ties.smallest_in_set(print)) is some(position)
      and position < parts.size
      and parts[position].prints.has(print)
  }
}

// The nodes before `cut` don't show the flaw, those from there on don't lack it, and no branch
// spans the cut.
spec fn is_cut(nodes: [Node], findings: [Finding], cut: Int) -> Bool {
  every at, node in nodes {
    (if at < cut { at + node.descendants < cut })
      and if node.print is some(print) {
        allows(findings, print, if at < cut { :absent } else { :copied })
      }
  }
}

spec fn has_cut(nodes: [Node], findings: [Finding], first: Int, done: Int) -> Bool {
  opaque
  any cut in 0..nodes.size + 1 {
    is_cut(nodes, findings, cut) and (first > 0 or cut == 0) and (first < done or cut == nodes.size)
  }
}

// What's known of a clue once the first `done` branches have been grown into `below`.
spec fn is_followed(findings: [Finding], at: ClueId, fork: Fork, done: Int, below: [Node]) -> Bool {
  opaque
  0 <= done <= fork.branches.size
    and (if is_open_in(fork.branches[..done], at) { explains(below, findings) })
    and every first in 0..fork.branches.size + 1 {
      if is_settled_before(findings, fork.head, fork.branches, first) {
        has_cut(below, findings, first, done)
      }
    }
}

spec fn is_unseen_in(nodes: [Node], findings: [Finding]) -> Bool {
  every node in nodes {
    if node.print is some(print) { allows(findings, print, :absent) }
  }
}

spec fn repeats_no_print(fork: Fork) -> Bool {
  every print: PrintId {
    Int(fork.head == some(print)) + times_grouped(fork.branches, print) <= 1
  }
}

spec fn explains_all(nodes: [Node], clues: [Clue], open: [ClueId]) -> Bool {
  every at in open {
    clues.get(at) is some(clue) and explains(nodes, clue.findings)
  }
}

proof fn accident_moves(
  before: [Node],
  nodes: [Node],
  after: [Node],
  findings: [Finding],
  source: Int,
  first: Int,
) {
  require is_nested(nodes), accounts_for(nodes, findings, source, first)
  require is_unseen_in(before, findings), is_unseen_in(after, findings)

  spec whole = before + nodes + after
  spec shift = before.size
  claim accounts_for(whole, findings, shift + source, shift + first)
}

proof fn neighbors_change_nothing(
  before: [Node],
  nodes: [Node],
  after: [Node],
  findings: [Finding],
) {
  require is_nested(nodes), explains(nodes, findings)
  require is_unseen_in(before, findings), is_unseen_in(after, findings)
  claim explains(before + nodes + after, findings)

  prove every source in 0..nodes.size {
    every first in 0..nodes.size + 1 {
      if accounts_for(nodes, findings, source, first) { explains(before + nodes + after, findings) }
    }
  } by {
    accident_moves(before, nodes, after, findings, source, first)
  }
}

// Any print that shows an open clue is in one of the parts.
proof fn bearers_are_grouped(clues: [Clue], at: ClueId, parts: [Group]) {
  require have_their_bearers(clues, parts), is_open_in(parts, at), at < clues.size
  claim every print: PrintId {
    times_grouped(parts, print) > 0 or allows(clues[at].findings, print, :absent)
  }

  // A print that's in no group isn't a bearer, so it doesn't show the flaw.
  only_bearers_show(clues[at])
}

proof fn branch_keeps_cut(
  below: [Node],
  tree: [Node],
  findings: [Finding],
  first: Size,
  done: Size,
) {
  require has_cut(below, findings, first, done), is_nested(tree)
  require every node in tree {
    if node.print is some(print) {
      allows(findings, print, if done < first { :absent } else { :copied })
    }
  }

  claim has_cut(below + tree, findings, first, done + 1)
}

proof fn branch_follows_clue(
  clues: [Clue],
  at: ClueId,
  fork: Fork,
  done: Size,
  below: [Node],
  tree: [Node],
) {
  require at < clues.size, done < fork.branches.size

  spec findings = clues[at].findings
  spec branch = fork.branches[done]

  require repeats_no_print(fork), have_their_bearers(clues, fork.branches)
  require is_followed(findings, at, fork, done, below), is_nested(below)
  require every print: PrintId {
    times_placed(below, print) == times_grouped(fork.branches[..done], print)
  }

  require is_nested(tree), nodes_within(tree, branch.prints), explains_all(tree, clues, branch.open)

  claim is_followed(findings, at, fork, done + 1, below + tree)

  prove every print in branch.prints {
    fork.head != some(print) and times_placed(below, print) == 0
  }

  if branch.open.has(at) {
    // The clue's bearers are all in this branch, so the earlier ones don't show it.
    only_bearers_show(clues[at])
    neighbors_change_nothing(below, tree, [], findings)
  } else {
    if is_open_in(fork.branches[..done], at) {
      bearers_are_grouped(clues, at, fork.branches[..done])
      neighbors_change_nothing([], below, tree, findings)
    }
  }

  prove every first in 0..fork.branches.size + 1 {
    if is_settled_before(findings, fork.head, fork.branches, first) {
      has_cut(below + tree, findings, first, done + 1)
    }
  } by {
    branch_keeps_cut(below, tree, findings, first, done)
  }
}

proof fn cut_is_an_accident(top: Node, below: [Node], findings: [Finding], cut: Int) {
  require top.descendants == below.size, 0 <= cut <= below.size, is_cut(below, findings, cut)
  require if top.print is some(print) { allows(findings, print, :physical) } else { cut == 0 }
  claim explains([top] + below, findings)

  prove is_accident([top] + below, 0, cut + 1)
}

proof fn head_completes_clue(clues: [Clue], at: ClueId, fork: Fork, top: Node, below: [Node]) {
  require at < clues.size, top.print == fork.head, top.descendants == below.size

  spec findings = clues[at].findings
  spec done = fork.branches.size

  require repeats_no_print(fork), have_their_bearers(clues, fork.branches), is_nested(below)
  require is_dealt_with(findings, at, fork.head, fork.branches),
    is_followed(findings, at, fork, done, below)

  claim explains([top] + below, findings)

  if is_open_in(fork.branches, at) {
    // The clue's bearers are all in the branches, so the head doesn't show it.
    bearers_are_grouped(clues, at, fork.branches)
    neighbors_change_nothing([top], below, [], findings)
  }

  prove every first in 0..done + 1 {
    if is_settled_before(findings, fork.head, fork.branches, first) {
      explains([top] + below, findings)
    }
  } by {
    prove every cut in 0..below.size + 1 {
      if is_cut(below, findings, cut) and (first > 0 or cut == 0) {
        explains([top] + below, findings)
      }
    } by {
      cut_is_an_accident(top, below, findings, cut)
    }
  }
}
