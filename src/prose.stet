// The text that's shown beside a list, to explain what's selected there.
import extra/term_ui as ui
import extra/tui { Style }

pub type Line =
  | title(Text)
  | heading(Text)
  | plain(Text)
  | item(Text)
  | warning(Text)
  | detail(Text)  // more about the item or the warning above it

// Adds the lines under a heading, unless there are none.
pub fn add_section(edit lines: List<Line>, heading: Str, take section: List<Line>) {
  if section.is_empty() { return }
  lines.push(:heading(heading))
  lines.append(section)
}

// Each subject starts scrolled to its top.
pub fn show(subject: Str, lines: [Line]) {
  ui.component(subject, () => ui.scroll_list("prose", lines.size, at => show_line(lines[at])))
}

fn show_line(line: Line) {
  match line {
    :title(text) => ui.text(text, style: Style { bold: true })
    :heading(text) => {
      ui.label("")
      ui.text(text, style: Style { color: :cyan, bold: true })
    }
    :plain(text) => ui.text(text)
    :item(text) => hanging("• ", text, Style {})
    :warning(text) => hanging("! ", text, Style { color: :yellow })
    :detail(text) => hanging("  ", text, Style { dim: true })
  }
}

fn hanging(bullet: Str, text: Str, style: Style) {
  ui.row(() => {
    ui.label(bullet, style: style, width: :fixed(2))
    ui.text(text, style: style, width: :fill)
  })
}
