// What the screen shows, and what each key does.
import extra/term_ui as ui
import ./inspection { Inspection }

pub fn show(inspection: Inspection, edit selected: Size) {
  ui.panel("Prints", height: :fill, () => {
    selected = ui.list("prints", inspection.prints.size, selected, print => {
      ui.label(inspection.prints[print])
    })
  })

  if ui.is_pressed(:char('q'), help: "quit") { ui.quit() }
  ui.key_help()
}
