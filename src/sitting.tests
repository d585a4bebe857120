// How the tests drive the screen, with no terminal. A Sitting takes keys, and returns a Screen to
// read.
import io
import extra/term_ui as ui
import extra/tui { Frame }
import ./draft { Draft }
import ./fixtures { draft_of, opened, text_of }
import ./inspection { Inspection, SceneId }
import ./list_file { ListFile }
import ./view { App }

pub const up = "\x1b[A"
pub const down = "\x1b[B"
pub const right = "\x1b[C"
pub const left = "\x1b[D"
pub const home = "\x1b[H"
pub const end = "\x1b[F"
pub const escape = "\x1b"

// Sizes of terminal, in columns and rows.
const usual = (80, 24)
pub const roomy = (120, 50)

// A restorer at a terminal.
pub data Sitting { app: App, session: ui.Session }

// For a test that doesn't save.
pub fn Sitting.new(list: Inspection, size: (Int, Int) = usual) -> Sitting {
  Sitting { app: App { draft: draft_of(list) }, session: ui.Session.new(size) }
}

// Puts the text in list.csv, and opens that.
pub fn Sitting.with_file(text: Str, size: (Int, Int) = usual) -> Sitting {
  Sitting { app: App { draft: opened(text) }, session: ui.Session.new(size) }
}

// Puts the list in list.csv without reading it back, so it may be one that has no flaws.
pub fn Sitting.with_saved(list: Inspection, size: (Int, Int) = usual) -> Sitting {
  io.save("list.csv", text_of(list))
  draft = Draft.new(ListFile.new("list.csv", text_of(list)), list)
  Sitting { app: App { draft }, session: ui.Session.new(size) }
}

pub fn Sitting.screen(edit self) -> Screen {
  edit app = @app
  frame = @session.render((edit provider) => with ui.View = edit provider { view.show(edit app) })
  Screen { frame }
}

pub fn Sitting.press(edit self, keys: Str) -> Screen {
  @session.send_keys(keys, uses_alt: false)
  @screen()
}

// Moves down the tree from its top, to the row that has this name.
pub fn Sitting.select(edit self, name: Str) -> Screen {
  var screen = @press(home)
  for _ in 0..@app.draft.study.family.nodes.size {
    if "{screen.selected()} ".contains(" {name} ") { return screen }
    screen = @press(down)
  }

  panic("{name} isn't on show")
}

pub fn Sitting.mark(edit self, name: Str) -> Screen {
  _ = @select(name)
  @press("m")
}

pub fn Sitting.narrow_to(edit self, scene: SceneId) -> Screen {
  @press("s{home}{down.repeat(scene)}\r")
}

pub type Screen { frame: Frame }

// Just as it's drawn.
pub fn Screen.text(self) -> Text { @frame.text() }

// The text on one line, with each run of spaces and upright borders as one space.
pub fn Screen.words(self) -> Text { as_one_line(@text().replace("│", " ").replace("┃", " ")) }

pub fn Screen.says(self, words: Str) -> Bool { @words().contains(words) }

pub fn Screen.selected(self) -> Text { ui.highlighted_text(@frame) }

// On a page that has only a message, this is that message's panel.
pub fn Screen.left_panel(self) -> Panel { @panel_from(0) }

pub fn Screen.right_panel(self) -> Panel { @panel_from(1) }

// Cuts out the first panel that begins in this column or after it.
fn Screen.panel_from(self, column: Size) -> Panel {
  lines = @text().lines().map(line => line.char_list())
  top = lines.first_where(line => line.first() == '╭') else panic("every page has a panel")
  first = column + (top[column..].find('╭') else panic("there's no such panel")) + 1
  border = first + (top[first..].find('╮') else panic("a panel has two corners"))
  rows = lines.filter(line => line.first() == '│').map(line => trimmed(line[first..border]))
  Panel {
    title: trimmed(top[first..border].filter(char => char != '─')),
    rows: rows.filter(row => not row.is_empty()),
  }
}

// The rows are trimmed, and the blank ones are left out.
pub data Panel { title: Text, rows: List<Text> }

// The text on one line, whichever rows it has wrapped to.
pub fn Panel.words(self) -> Text { as_one_line(@rows.join(" ")) }

pub fn Panel.words_after(self, heading: Str) -> Text {
  @words().cut_text(heading).1?.trim() else "no such heading"
}

fn trimmed(chars: [Char]) -> Text { chars.map(char => "{char}").join("").trim() }

fn as_one_line(text: Str) -> Text { text.words().list().join(" ") }
