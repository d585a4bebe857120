// The family tree, as a list whose branches open and close.
import extra/term_ui as ui
import extra/tui { Run, Style }
import ./branches { Branches }
import ./family { Family, NodeId }
import ./inspection { PrintId, SceneId }
import ./scenes { Candidate }
import ./study { Study }

const faint = Style { dim: true }
const marked_style = Style { color: :magenta, bold: true }

// The width of each level's part of the lines that join the rows.
const level_width = 3

// With a scene, each print's row has its rank there.
pub fn show(study: Study, edit branches: Branches, scene: SceneId?, marked: PrintId? = none) {
  ranking = scene.map(chosen => scenes.nearest(study, chosen))
  family = study.family
  rows = branches.rows(family)
  before = rows.find(branches.selected) else panic("the selected node is on show")
  ui.with_size((columns, _) => {
    row = ui.list("tree", rows.size, before, at => {
      node = rows[at]

      // A print's badges are its rank and the mark for comparing.
      var badges = List<Run>()
      if family.nodes[node].print is some(print) {
        if ranking is some(candidates) { badges.push(rank_badge(candidates, print)) }
        if marked == print { badges.push(Run { text: " ◆", style: marked_style }) }
      }

      lines = joining_lines(family, node, columns / 2 / level_width)

      // A row is narrower than the list, which keeps room for its scroll bar.
      ui.with_size(height: :fixed(1), (width, _) => {
        ui.styled_text(row_runs(family, branches, node, lines, badges, width), wraps: false)
      })
    })

    if row != before { branches.select(family, rows[row]) }
  })

  if ui.is_pressed(:enter, help: "open/close") or ui.is_pressed(:char(' ')) { branches.toggle() }
  if ui.is_pressed(:right) { branches.go_in(family) }
  if ui.is_pressed(:left) { branches.go_out(family) }
  if ui.is_pressed(:char('a'), help: "all") { branches.toggle_all(family) }
}

// If the row doesn't fit, a closed branch's count is left out, and then the name is cut short. The
// badges after them never are, since "#12 part" mustn't read as "#1".
fn row_runs(
  family: Family,
  branches: Branches,
  node: NodeId,
  lines: Str,
  badges: [Run],
  width: Size,
) -> List<Run> {
  is_closed = branches.is_closed(family, node)
  symbol = if is_closed { "▸" } else if family.nodes[node].descendants > 0 { "▾" } else { "•" }
  style = if family.nodes[node].print is none {
    Style { color: :cyan, italic: true }
  } else {
    Style { bold: true }
  }

  room = max(width - tui.display_width(lines) - tui.row_width(badges), 0)
  name = "{symbol} {family.name(node)}"
  var runs: List<Run> = [
    Run { text: lines, style: faint },
    Run { text: tui.truncate(name, room), style },
  ]
  if is_closed {
    inside = family.prints_among(node + 1, family.end(node)).size
    count = " ({inside.with_noun("print", "prints")})"
    if tui.display_width(name + count) <= room { runs.push(Run { text: count, style: faint }) }
  }

  runs + badges
}

fn rank_badge(candidates: [Candidate], print: PrintId) -> Run {
  candidate = candidates.first_where(each => each.print == print)
    else return Run { text: " missing", style: faint }
  rank = scenes.rank_of(candidates, candidate)
  Run {
    text: if candidate.missing > 0 { " #{rank} part" } else { " #{rank}" },
    style: Style { color: if rank == 1 { :green } else { :usual }, bold: rank == 1 },
  }
}

// A row that's deeper than `max_levels` gives its depth as a number, to leave room for its name.
fn joining_lines(family: Family, node: NodeId, max_levels: Size) -> Text {
  path = family.ancestors[node] + [node]
  depth = path.size - 1
  var lines = ""
  for level in 1..=min(depth, max_levels) {
    is_last = family.end(path[level]) == family.end(path[level - 1])
    lines.add(joint(level == depth, is_last))
  }

  if depth > max_levels { lines.add("({depth}) ") }
  lines
}

table joint(is_own_level: Bool, is_last_child: Bool) -> Str {
  true  | true  => "└─ "
  true  | false => "├─ "
  false | true  => "   "
  false | false => "│  "
}
