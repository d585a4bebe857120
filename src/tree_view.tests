import random
import ./fixtures { drawn_lists, lacks_copied_flaw }
import ./inspection { Inspection }

fn drawn_rows(study: Study, take branches: Branches, columns: Size) -> List<Text> {
  var session = ui.Session.new((columns, study.family.nodes.size + 1))
  frame = session.render((edit provider) => with ui.View = edit provider {
    show(study, edit branches, none)
  })

  frame.text().lines().filter(row => not row.is_blank()).map(row => "{row.trim_end()}")
}

// A slow model: draws a branch from the top down, from the nodes alone.
fn model_rows(family: Family, open: Set<NodeId>, node: NodeId) -> List<Text> {
  last = node + family.nodes[node].descendants
  if last == node { return ["• {family.name(node)}"] }
  if not open.has(node) {
    inside = family.nodes[node + 1..last + 1].count(each => each.print is not none)
    return ["▸ {family.name(node)} ({inside.with_noun("print", "prints")})"]
  }

  var rows: List<Text> = ["▾ {family.name(node)}"], child = node + 1
  while child <= last {
    next = child + 1 + family.nodes[child].descendants
    for at, row in model_rows(family, open, child) {
      lines = if next > last { ["└─ ", "   "] } else { ["├─ ", "│  "] }
      rows.push(lines[min(at, 1)] + row)
    }

    child = next
  }

  rows
}

test "the tree that's drawn is the one that was found, whichever branches are open" (seed: u64) {
  var rng = random.new(seed)
  for list in drawn_lists(seed) {
    study = Study.new(list)
    var branches = Branches.new(), open = Set<NodeId>()
    branches.open_all(study.family)

    // This goes from the bottom up, since selecting a node opens those above it.
    for node in reverse 0..study.family.nodes.size {
      branches.select(study.family, node)
      if rng.chance(0.2) { branches.toggle() } else { open.add(node) }
    }

    expect drawn_rows(study, branches, 200) == model_rows(study.family, open, 0)
  }
}

// Reads a row as a restorer would: its depth, by how far it's indented or by its number, and its
// name.
fn read_row(row: Str) -> (Size, Text) {
  plain = row.replace("▾", "•")
  (lines, some(name)) = plain.cut_text("• ") else panic("every branch is open")
  (_, number) = lines.cut('(')
  depth = number?.trim_suffix(") ").to_int() else (lines.char_count() / 3)
  (depth, name)
}

test "the screen has each print once, and below none whose copied flaws it lacks" (seed: u64) {
  for list in drawn_lists(seed) {
    study = Study.new(list)
    var branches = Branches.new()
    branches.open_all(study.family)

    for columns in [29, 200] {
      var seen = List<PrintId>(), line = List<PrintId?>()
      for row in drawn_rows(study, branches, columns) {
        (depth, name) = read_row(row)
        expect depth <= line.size
        line.truncate(depth)
        line.push(list.prints.find(name))

        lower = line[depth] else continue
        seen.push(lower)
        for upper in line.filter_map(print => print) {
          expect not lacks_copied_flaw(list, lower, upper)
        }
      }

      expect seen.sorted() == list.print_ids()
    }
  }
}

// Each row from its symbol on, without the scroll bar.
fn narrowed_rows(study: Study, take branches: Branches, size: (Int, Int)) -> List<Text> {
  var session = ui.Session.new(size)
  frame = session.render((edit provider) => with ui.View = edit provider {
    show(study, edit branches, 0)
  })

  frame.text().lines().filter_map(row => {
    plain = row.replace("▾", "•").replace("▸", "•")
    plain.cut_text("• ").1.map(rest => "{rest.trim_suffix("┃").trim_end()}")
  })
}

test "however long a name is, its rank is shown whole, and no number is cut short" (seed: u64) {
  var rng = random.new(seed)
  for list in drawn_lists(seed) {
    names = list.prints.map(_ => ["x", "é", "映"][rng.below(3)].repeat(rng.between(1, 40)))
    study = Study.new(Inspection.new(names, list.scenes, list.flaws))
    var branches = Branches.new()
    if rng.chance(0.5) { branches.open_all(study.family) }

    // The narrowest is what the tree gets on 80 columns.
    height = rng.between(1, 20)
    wide = narrowed_rows(study, branches, (300, height))
    for at, row in narrowed_rows(study, branches, (rng.between(34, 60), height)) {
      if wide[at].cut('#').1 is some(rank) { expect row.ends_with(" #{rank}") }
      expect row.ends_with(" missing") == wide[at].ends_with(" missing")
      expect row.has('(') == row.has(')')
    }
  }
}
