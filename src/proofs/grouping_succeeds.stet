// Why the search never gets stuck on a list that one history could explain.
//
// It could only get stuck on a group that its clues hold together. The oldest of those clues is
// then on every print of the group, so it can be settled, on its holder or on a lost source.
part of grouping

spec fn is_on_one_side(prints: [PrintId], side: [PrintId]) -> Bool {
  every one in prints {
    every other in prints { side.has(one) == side.has(other) }
  }
}

spec fn divides_no_clue(clues: [Clue], open: [ClueId], side: [PrintId]) -> Bool {
  every at in open {
    if clues.get(at) is some(clue) { is_on_one_side(clue.bearers, side) }
  }
}

// The group can't be divided without dividing the bearers of one of its clues.
spec fn holds_together(clues: [Clue], group: Group) -> Bool {
  opaque
  every side: List<PrintId> {
    if divides_no_clue(clues, group.open, side) { is_on_one_side(group.prints, side) }
  }
}

spec fn ties_no_more(clues: [Clue], open: [ClueId], ties: graph.UnionFind) -> Bool {
  every side: List<PrintId> {
    if divides_no_clue(clues, open, side) {
      every one: PrintId {
        every other: PrintId {
          if ties.smallest_in_set(one) == ties.smallest_in_set(other) {
            side.has(one) == side.has(other)
          }
        }
      }
    }
  }
}

// Each part has the prints of just one set, and no two parts share a set.
spec fn are_sets(ties: graph.UnionFind, positions: Map<Int, Size>, parts: [Group]) -> Bool {
  (every position, part in parts {
    every print in part.prints {
      positions.get(ties.smallest_in_set(print)) is some(found) and found == position
    }
  })
    and every set: Int {
      if positions.get(set) is some(position) {
        position < parts.size
          and every print in parts[position].prints { ties.smallest_in_set(print) == set }
      }
    }
}

proof fn set_holds_together(
  clues: [Clue],
  open: [ClueId],
  ties: graph.UnionFind,
  positions: Map<Int, Size>,
  parts: [Group],
  position: Size,
) {
  require position < parts.size, ties_no_more(clues, open, ties), are_sets(ties, positions, parts)
  require have_their_bearers(clues, parts), every at in open { is_open_in(parts, at) }

  spec part = parts[position]
  claim holds_together(clues, part)

  prove every side: List<PrintId> {
    if divides_no_clue(clues, part.open, side) { is_on_one_side(part.prints, side) }
  } by {
    inside = part.prints.filter(print => side.has(print))
    prove every print: PrintId {
      inside.has(print) == (part.prints.has(print) and side.has(print))
    }

    prove every each, other in parts { divides_no_clue(clues, other.open, inside) } by {
      cases each == position
    }

    set_is_on_one_side(clues, open, ties, part.prints, inside)
  }
}

proof fn set_is_on_one_side(
  clues: [Clue],
  open: [ClueId],
  ties: graph.UnionFind,
  prints: [PrintId],
  side: List<PrintId>,
) {
  require ties_no_more(clues, open, ties), divides_no_clue(clues, open, side), side.size <= 1 << 48
  require every one in prints { are_tied(ties, one, prints) }
  claim is_on_one_side(prints, side)
}

spec fn settles_any(clues: [Clue], group: Group, head: PrintId?) -> Bool {
  any at in group.open {
    clues.get(at) is some(clue) and settles_on(clue, head, group.prints)
  }
}

spec fn has_late_flaw(clues: [Clue], part: Group, head: PrintId) -> Bool {
  any at in part.open {
    clues.get(at) is some(clue)
      and settles_on(clue, none, part.prints)
      and clue.findings.get(head) is some(:missing)
  }
}

// A group that the search can't split any further.
spec fn is_knot(clues: [Clue], group: Group) -> Bool {
  holds_together(clues, group)
    and has_no_repeats(group.prints)
    and has_its_bearers(clues, group.prints, group.open)
}

// Whichever of these clues tie some copies to the head, one of them can be settled there.
spec fn can_release_copies(clues: [Clue], open: [ClueId], head: PrintId) -> Bool {
  opaque
  every later: Group {
    if is_knot(clues, later)
        and later.prints.size > 1
        and later.prints.has(head)
        and (every at in later.open { open.has(at) }) {
      settles_any(clues, later, head)
    }
  }
}

spec fn is_true_head(flaws: [Flaw], clues: [Clue], group: Group, head: PrintId) -> Bool {
  may_head(flaws, head, group.prints)
    and can_release_copies(clues, group.open, head)
    and every at in group.open { clues.get(at)?.findings.get(head) is not some(:copied) }
}

spec fn never_sticks(flaws: [Flaw], clues: [Clue]) -> Bool {
  opaque
  every group: Group {
    if is_knot(clues, group) and group.prints.size > 0 and not settles_any(clues, group, none) {
      any head in group.prints { is_true_head(flaws, clues, group, head) }
    }
  }
}

proof fn unsplit_group_has_a_head(flaws: [Flaw], clues: [Clue], group: Group, part: Group) {
  require never_sticks(flaws, clues), holds_together(clues, part), group.prints.size > 0
  require has_no_repeats(group.prints), has_its_bearers(clues, group.prints, group.open)
  require every print in group.prints { part.prints.has(print) },
    every at in part.open { group.open.has(at) }
  require not settles_any(clues, group, none)
  claim holds_together(clues, group)
    and any head in group.prints { is_true_head(flaws, clues, group, head) }
}

proof fn side_has_all_or_none(clues: [Clue], group: Group, side: List<PrintId>) {
  require holds_together(clues, group),
    divides_no_clue(clues, group.open, side),
    side.size <= 1 << 48
  claim is_on_one_side(group.prints, side)
}

spec fn gives_clues(history: History, inspection: Inspection, clues: [Clue]) -> Bool {
  history.gives(inspection.flaws) and every clue in clues {
    clue.findings.size == inspection.prints.size and history.date_of(clue.findings) is not none
  }
}

spec fn date(history: History, clues: [Clue], at: Int) -> Int {
  clue = clues.get(at) else return 0
  history.date_of(clue.findings) else 0
}

spec fn oldest_of(history: History, clues: [Clue], open: [ClueId]) -> ClueId? {
  claim (result is none) == (open.size == 0)
  claim if result is some(oldest) {
    open.has(oldest)
      and every at in open { date(history, clues, oldest) <= date(history, clues, at) }
  }

  last = open.last() else return none
  other = oldest_of(history, clues, open[..open.size - 1]) else return last
  if date(history, clues, other) <= date(history, clues, last) { other } else { last }
}

// Each print of a larger group shows one of its clues, or it could be parted from the rest.
proof fn every_print_is_tied(clues: [Clue], group: Group, print: PrintId) {
  require is_knot(clues, group),
    group.prints.has(print),
    group.prints.size > 1 or group.open.size > 0
  claim any at in group.open { print < clues[at].findings.size }

  prove every at in group.open {
    clues[at].bearers.size > 0
      and every bearer in clues[at].bearers { bearer < clues[at].findings.size }
  } by {
    unfold is_coherent(clues[at])
  }

  if group.prints.size > 1 {
    prove group.prints[0] != group.prints[1] by {
      prove group.prints.count_of(group.prints[0]) <= 1
    }

    if divides_no_clue(clues, group.open, [print]) { side_has_all_or_none(clues, group, [print]) }
  } else {
    prove clues[group.open[0]].bearers[0] == print
  }
}

proof fn oldest_clue_is_everywhere(
  history: History,
  inspection: Inspection,
  clues: [Clue],
  group: Group,
  oldest: ClueId,
) {
  require gives_clues(history, inspection, clues), is_knot(clues, group), group.open.has(oldest)

  spec flaw = date(history, clues, oldest)

  require every at in group.open { flaw <= date(history, clues, at) }

  claim every print in group.prints {
    print < inspection.prints.size and history.shows(print, flaw) is not :absent
  }

  prove every print in group.prints { print < inspection.prints.size } by {
    every_print_is_tied(clues, group, print)
  }

  side = group.prints.filter(print => history.shows(print, flaw) is not :absent)

  prove every at in group.open {
    every bearer in clues[at].bearers {
      history.shows(bearer, date(history, clues, at)) is not :absent
    }
  } by {
    unfold is_coherent(clues[at])
  }

  prove every at in group.open {
    every one in clues[at].bearers {
      every other in clues[at].bearers {
        if side.has(one) { side.has(other) }
      }
    }
  } by {
    flaws_are_inherited(history, one, other, flaw, date(history, clues, at))
  }

  side_has_all_or_none(clues, group, side)
  prove side.has(clues[oldest].bearers[0])
}

// A print that has another's physical flaw has all of that one's copied flaws too.
proof fn true_copy_may_descend(
  history: History,
  flaws: [Flaw],
  lower: PrintId,
  upper: PrintId,
  damage: Int,
) {
  require history.gives(flaws),
    history.shows(upper, damage) is :physical,
    history.shows(lower, damage) is not :absent
  claim not lacks_copied_flaw_of(flaws, lower, upper)

  prove every flaw in flaws {
    if flaw.findings.get(upper) is some(:copied) {
      flaw.findings.get(lower) is not some(:absent | :physical)
    }
  } by {
    flaws_are_inherited(history, upper, lower, history.date_of(flaw.findings) else 0, damage)
  }
}

proof fn oldest_clue_settles(
  history: History,
  inspection: Inspection,
  clues: [Clue],
  later: Group,
  head: PrintId,
) {
  require gives_clues(history, inspection, clues),
    is_knot(clues, later),
    later.prints.size > 1,
    later.prints.has(head)
  require every at in later.open { history.shows(head, date(history, clues, at)) is not :copied }
  claim settles_any(clues, later, head)

  every_print_is_tied(clues, later, head)
  if oldest_of(history, clues, later.open) is some(oldest) {
    oldest_clue_is_everywhere(history, inspection, clues, later, oldest)
    if clues[oldest].holder is some(holder) {
      flaw_begins_once(history, head, holder, date(history, clues, oldest))
    }
  }
}

proof fn holder_of_oldest_clue_is_head(
  history: History,
  inspection: Inspection,
  clues: [Clue],
  group: Group,
  oldest: ClueId,
) {
  require gives_clues(history, inspection, clues), is_knot(clues, group), group.open.has(oldest)

  spec flaw = date(history, clues, oldest)

  require every at in group.open { flaw <= date(history, clues, at) }
  require not settles_any(clues, group, none)

  claim clues[oldest].holder is some(head) and is_true_head(inspection.flaws, clues, group, head)

  oldest_clue_is_everywhere(history, inspection, clues, group, oldest)

  // No print lacks it, so without a holder it would have been settled on a lost source.
  prove clues[oldest].holder is not none
  if clues[oldest].holder is some(head) {
    prove group.prints.has(head) and history.shows(head, flaw) is :physical

    prove every print in group.prints {
      not lacks_copied_flaw_of(inspection.flaws, print, head)
    } by {
      true_copy_may_descend(history, inspection.flaws, print, head, flaw)
    }

    prove every at in group.open {
      history.shows(head, date(history, clues, at)) is not :copied
    } by {
      flaws_are_inherited(history, head, head, date(history, clues, at), flaw)
    }

    prove every later: Group {
      if is_knot(clues, later)
          and later.prints.size > 1
          and later.prints.has(head)
          and (every at in later.open { group.open.has(at) }) {
        settles_any(clues, later, head)
      }
    } by {
      oldest_clue_settles(history, inspection, clues, later, head)
    }
  }
}

proof fn history_never_sticks(history: History, inspection: Inspection, clues: [Clue]) {
  require gives_clues(history, inspection, clues)
  claim never_sticks(inspection.flaws, clues)

  prove every group: Group {
    if is_knot(clues, group) and group.prints.size > 0 and not settles_any(clues, group, none) {
      any head in group.prints { is_true_head(inspection.flaws, clues, group, head) }
    }
  } by {
    if oldest_of(history, clues, group.open) is some(oldest) {
      holder_of_oldest_clue_is_head(history, inspection, clues, group, oldest)
    }
  }
}

proof fn history_is_regular(history: History, flaws: [Flaw]) {
  require history.gives(flaws)
  claim every flaw in flaws { is_regular(flaws, flaw.findings) }

  prove every flaw in flaws {
    every holder in 0..flaw.findings.size {
      every print in 0..flaw.findings.size {
        if flaw.findings[holder] is :physical and flaw.findings[print] is :physical | :copied {
          not lacks_copied_flaw_of(flaws, print, holder)
            and (print == holder or flaw.findings[print] is :copied)
        }
      }
    }
  } by {
    true_copy_may_descend(history, flaws, print, holder, history.date_of(flaw.findings) else 0)
    flaw_begins_once(history, holder, print, history.date_of(flaw.findings) else 0)
  }
}

proof fn real_list_never_sticks(inspection: Inspection, clues: [Clue]) {
  spec flaws = inspection.flaws
  spec are_regular = every flaw in flaws { is_regular(flaws, flaw.findings) }

  require if are_regular { are_clues_of(flaws, clues) }

  claim if has_history(flaws) { are_regular and never_sticks(flaws, clues) }

  prove every history: History {
    if history.gives(flaws) { are_regular and never_sticks(flaws, clues) }
  } by {
    history_is_regular(history, flaws)
    history_never_sticks(history, inspection, clues)
  }
}

// A flaw that nobody copied happened after all of its holder's copies were made.
proof fn uncopied_flaw_fits(flaws: [Flaw], nodes: [Node], findings: [Finding]) {
  require is_nested(nodes), every print in 0..findings.size { times_placed(nodes, print) == 1 }
  require is_regular(flaws, findings), if findings.has(:copied) { explains(nodes, findings) }
  claim not contradicts(nodes, findings)

  if not findings.has(:copied) and findings.find(:physical) is some(holder) {
    if nodes.find_where(node => node.print is some(each) and each == holder) is some(source) {
      prove accounts_for(nodes, findings, source, source + 1 + nodes[source].descendants)
    }
  }
}
