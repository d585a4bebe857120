// What the screen shows, and what each key does.
import extra/term_ui as ui
import ./branches { Branches }
import ./study { Study }
import ./tree_view

pub data App { branches: Branches = Branches.new() }

pub fn show(study: Study, edit app: App) {
  ui.panel("Family tree", height: :fill, () => tree_view.show(study, edit app.branches))
  if ui.is_pressed(:char('q'), help: "quit") { ui.quit() }
  ui.key_help()
}
