// Why a tree that the search finds explains every clue that it was given.
//
// At each fork, a clue either goes down into one branch or is settled on the head. In the first
// case the branch's accident still explains it in the whole tree, since no other branch shows it.
// In the second, the accident happened to the head, just before one of its branches was made.
part of grouping

// The group has every print that shows one of its open clues.
spec fn has_its_bearers(clues: [Clue], prints: [PrintId], open: [Size]) -> Bool {
  every at in open {
    clues.get(at) is some(clue)
      and is_coherent(clue)
      and every bearer in clue.bearers { prints.has(bearer) }
  }
}

spec fn have_their_bearers(clues: [Clue], parts: [Group]) -> Bool {
  every part in parts { has_its_bearers(clues, part.prints, part.open) }
}

spec fn has_no_repeats(prints: [PrintId]) -> Bool {
  every print: PrintId { prints.count_of(print) <= 1 }
}

spec fn is_open_in(parts: [Group], at: Size) -> Bool {
  any part in parts { part.open.has(at) }
}

spec fn allows(findings: [Finding], print: Int, expected: Finding) -> Bool {
  seen = findings.get(print) else :missing
  seen is :missing or seen == expected
}

spec fn all_allow(
  findings: [Finding],
  prints: [PrintId],
  head: PrintId?,
  expected: Finding,
) -> Bool {
  every print in prints { head == some(print) or allows(findings, print, expected) }
}

// The flaw could have begun on the head just before branch `first` was made.
spec fn is_settled_before(
  findings: [Finding],
  head: PrintId?,
  branches: [Group],
  first: Int,
) -> Bool {
  (if head is some(print) { allows(findings, print, :physical) } else { first == 0 })
    and every at, branch in branches {
      all_allow(findings, branch.prints, head, if at < first { :absent } else { :copied })
    }
}

spec fn is_dealt_with(findings: [Finding], at: Size, head: PrintId?, branches: [Group]) -> Bool {
  opaque
  is_open_in(branches, at)
    or any first in 0..branches.size + 1 { is_settled_before(findings, head, branches, first) }
}

spec fn is_sound_fork(clues: [Clue], open: [Size], head: PrintId?, branches: [Group]) -> Bool {
  have_their_bearers(clues, branches) and every at in open {
    clues.get(at) is some(clue) and is_dealt_with(clue.findings, at, head, branches)
  }
}

// The same partway through `branches_under`, when the later copies haven't been separated yet.
spec fn is_in_hand(
  findings: [Finding],
  at: Size,
  head: PrintId,
  branches: [Group],
  later: Group,
) -> Bool {
  opaque
  later.open.has(at)
    or is_open_in(branches, at)
    or (all_allow(findings, later.prints, head, :copied)
      and any first in 0..branches.size + 1 { is_settled_before(findings, head, branches, first) })
}

spec fn settles_on(clue: Clue, head: PrintId?, prints: [PrintId]) -> Bool {
  (every print in prints { clue.findings.get(print) is not some(:absent) })
    and if clue.holder is none {
      if head is some(print) { clue.findings.get(print) is some(:missing) }
    } else {
      clue.holder == head
    }
}

// `open` has the group's clues that can't be settled on this head.
spec fn is_left_open(clues: [Clue], group: Group, head: PrintId?, open: [Size]) -> Bool {
  every at: Size {
    open.has(at)
      == (group.open.has(at)
        and clues.get(at) is some(clue)
        and not settles_on(clue, head, group.prints))
  }
}

proof fn settled_clue_is_inherited(clue: Clue, head: PrintId?, prints: [PrintId]) {
  require is_coherent(clue), settles_on(clue, head, prints)
  claim all_allow(clue.findings, prints, head, :copied)
  claim if head is some(print) { allows(clue.findings, print, :physical) }

  unfold is_coherent(clue)
}

proof fn only_bearers_show(clue: Clue) {
  require is_coherent(clue)
  claim every print: PrintId {
    clue.bearers.has(print) or allows(clue.findings, print, :absent)
  }

  claim any print in clue.bearers { clue.findings.get(print) is some(:copied) }

  unfold is_coherent(clue)
}

proof fn part_is_counted(parts: [Group], at: Size, print: PrintId) {
  require at < parts.size
  claim times_grouped(parts, print)
    >= times_grouped(parts[..at], print) + parts[at].prints.count_of(print)
  claim times_grouped(parts[..at], print) >= 0
}

proof fn lost_head_deals_with_clues(clues: [Clue], group: Group, open: [Size], parts: [Group]) {
  require has_its_bearers(clues, group.prints, group.open), is_left_open(clues, group, none, open)
  require parts_within(parts, group.prints), have_their_bearers(clues, parts)
  require every at in open { is_open_in(parts, at) }
  claim is_sound_fork(clues, group.open, none, parts)

  prove every at in group.open { is_dealt_with(clues[at].findings, at, none, parts) } by {
    if not open.has(at) {
      settled_clue_is_inherited(clues[at], none, group.prints)
      prove is_settled_before(clues[at].findings, none, parts, 0)
    }

    unfold is_dealt_with(clues[at].findings, at, none, parts)
  }
}

proof fn round_keeps_clue_in_hand(
  clues: [Clue],
  at: Size,
  head: PrintId,
  branches: [Group],
  before: Group,
  open: [Size],
  parts: [Group],
  after: Group,
) {
  require at < clues.size

  spec findings = clues[at].findings

  require is_in_hand(findings, at, head, branches, before)
  require has_its_bearers(clues, before.prints, before.open),
    is_left_open(clues, before, head, open)
  require every print in before.prints { times_grouped(branches, print) == 0 }
  require parts_within(parts, before.prints),
    every print in after.prints { before.prints.has(print) }
  require every each in open { after.open.has(each) or is_open_in(parts, each) }

  claim is_in_hand(findings, at, head, branches + parts, after)

  unfold is_in_hand(findings, at, head, branches, before)
  unfold is_in_hand(findings, at, head, branches + parts, after)
  if not open.has(at) and not is_open_in(branches, at) {
    if before.open.has(at) {
      settled_clue_is_inherited(clues[at], head, before.prints)
      only_bearers_show(clues[at])
      prove every position, branch in branches {
        every print in branch.prints { not before.prints.has(print) }
      } by {
        part_is_counted(branches, position, print)
      }

      prove is_settled_before(findings, head, branches, branches.size)
    }

    prove all_allow(findings, before.prints, head, :copied)
    prove every first in 0..branches.size + 1 {
      if is_settled_before(findings, head, branches, first) {
        is_settled_before(findings, head, branches + parts, first)
      }
    }
  }
}

// No clue is left open with the head alone, since each is copied in some other print.
proof fn last_round_deals_with_clue(
  clues: [Clue],
  at: Size,
  head: PrintId,
  branches: [Group],
  later: Group,
) {
  require at < clues.size

  spec findings = clues[at].findings

  require is_in_hand(findings, at, head, branches, later), findings.get(head) is not some(:copied)
  require has_its_bearers(clues, later.prints, later.open),
    later.prints.size <= 1,
    later.prints.has(head)

  claim is_dealt_with(findings, at, head, branches)

  if later.open.has(at) { only_bearers_show(clues[at]) }
  unfold is_in_hand(findings, at, head, branches, later)
  unfold is_dealt_with(findings, at, head, branches)
}

spec fn are_tied(ties: graph.UnionFind, first: PrintId, prints: [PrintId]) -> Bool {
  every print in prints { ties.smallest_in_set(print) == ties.smallest_in_set(first) }
}

// Each print is in the part that's kept for its set.
spec fn are_filed(
  prints: [PrintId],
  ties: graph.UnionFind,
  positions: Map<Int, Size>,
  parts: [Group],
) -> Bool {
  every print in prints {
    positions.get(ties.smallest_in_set(print)) is some(position)
      and position < parts.size
      and parts[position].prints.has(print)
  }
}
