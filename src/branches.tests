import random
import ./fixtures { drawn_lists, list_of }
import ./inspection { Change, Finding }

fn rearranged_at_random(family: Family, edit rng: random.Rng) -> Branches {
  var branches = Branches.new()
  for _ in 0..rng.below(6) {
    branches.select(family, rng.below(family.nodes.size))
    if rng.chance(0.5) { branches.toggle() }
  }

  branches
}

fn Branches.prints_on_show(self, family: Family) -> Set<Size> {
  Set.of(@rows(family).filter_map(node => family.nodes[node].print))
}

test "a correction hides no print, and a selected print stays selected" (seed: u64) {
  var rng = random.new(seed)
  for list in drawn_lists(seed) {
    if list.flaws.is_empty() { continue }
    (flaw, print) = (rng.below(list.flaws.size), rng.below(list.prints.size))
    before = Family.new(list)
    after = Family.new(list.after(Change { flaw, print, to: Finding.all[rng.below(4)] }))
    earlier = rearranged_at_random(before, edit rng)

    var later = copy earlier
    later.carry_over(before, after)
    expect later.rows(after).has(later.selected)
    expect later.prints_on_show(after).has_all(earlier.prints_on_show(before))
    if before.nodes[earlier.selected].print is some(selected) {
      expect after.nodes[later.selected].print == selected
    }

    if before.nodes == after.nodes {
      expect later.rows(after) == earlier.rows(before) and later.selected == earlier.selected
    }
  }
}

test "a selected lost source is followed to its new place, or else gives way to the top" {
  before = Family.new(list_of("aacc aaaa"))
  var branches = Branches.new()
  branches.select(before, 3)

  moved = Family.new(list_of("aacc ccaa"))
  branches.carry_over(before, moved)
  expect moved.prints_in(branches.selected) == [2, 3]

  branches.carry_over(moved, Family.new(list_of("aaaa ccaa")))
  expect branches.selected == 0
}
