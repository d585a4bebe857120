// Why the search never gets stuck on a list that one history could explain.
//
// It could only get stuck on a group that its clues hold together. The oldest of those clues is
// then on every print of the group, so it can be settled, on its holder or on a lost source.
part of grouping

spec fn is_on_one_side(prints: [PrintId], side: [PrintId]) -> Bool {
  every one in prints {
    every other in prints { side.has(one) == side.has(other) }
  }
}

spec fn divides_no_clue(clues: [Clue], open: [Size], side: [PrintId]) -> Bool {
  every at in open {
    if clues.get(at) is some(clue) { is_on_one_side(clue.bearers, side) }
  }
}

// The group can't be divided without dividing the bearers of one of its clues.
spec fn holds_together(clues: [Clue], group: Group) -> Bool {
  opaque
  every side: List<PrintId> {
    if divides_no_clue(clues, group.open, side) { is_on_one_side(group.prints, side) }
  }
}

spec fn ties_no_more(clues: [Clue], open: [Size], ties: graph.UnionFind) -> Bool {
  every side: List<PrintId> {
    if divides_no_clue(clues, open, side) {
      every one: PrintId {
        every other: PrintId {
          if ties.smallest_in_set(one) == ties.smallest_in_set(other) {
            side.has(one) == side.has(other)
          }
        }
      }
    }
  }
}

// Each part has the prints of just one set, and no two parts share a set.
spec fn are_sets(ties: graph.UnionFind, positions: Map<Int, Size>, parts: [Group]) -> Bool {
  (every position, part in parts {
    every print in part.prints {
      positions.get(ties.smallest_in_set(print)) is some(found) and found == position
    }
  })
    and every set: Int {
      if positions.get(set) is some(position) {
        position < parts.size
          and every print in parts[position].prints { ties.smallest_in_set(print) == set }
      }
    }
}

proof fn set_holds_together(
  clues: [Clue],
  open: [Size],
  ties: graph.UnionFind,
  positions: Map<Int, Size>,
  parts: [Group],
  position: Size,
) {
  require position < parts.size, ties_no_more(clues, open, ties), are_sets(ties, positions, parts)
  require have_their_bearers(clues, parts), every at in open { is_open_in(parts, at) }

  spec part = parts[position]
  claim holds_together(clues, part)

  prove every side: List<PrintId> {
    if divides_no_clue(clues, part.open, side) { is_on_one_side(part.prints, side) }
  } by {
    inside = part.prints.filter(print => side.has(print))
    prove every print: PrintId {
      inside.has(print) == (part.prints.has(print) and side.has(print))
    }

    prove every each, other in parts { divides_no_clue(clues, other.open, inside) } by {
      cases each == position
    }

    set_is_on_one_side(clues, open, ties, part.prints, inside)
  }

  unfold holds_together(clues, part)
}

proof fn set_is_on_one_side(
  clues: [Clue],
  open: [Size],
  ties: graph.UnionFind,
  prints: [PrintId],
  side: List<PrintId>,
) {
  require ties_no_more(clues, open, ties), divides_no_clue(clues, open, side), side.size <= 1 << 48
  require every one in prints { are_tied(ties, one, prints) }
  claim is_on_one_side(prints, side)
}
