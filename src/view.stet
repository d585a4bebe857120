// What the screen shows, and what each key does.
import extra/term_ui as ui
import ./branches { Branches }
import ./evidence
import ./prose
import ./study { Study }
import ./tree_view

pub data App { branches: Branches = Branches.new() }

pub fn show(study: Study, edit app: App) {
  ui.row(height: :fill, () => {
    ui.panel("Family tree", width: :percent(46), () => tree_view.show(study, edit app.branches))
    ui.panel("Evidence", width: :fill, padding: (1, 0), () => {
      prose.show("{app.branches.selected}", evidence.about_node(study, app.branches.selected))
    })
  })

  if ui.is_pressed(:char('q'), help: "quit") { ui.quit() }
  ui.key_help()
}
