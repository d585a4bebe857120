// The two lists of the Findings page: the flaws, and what each print shows of one of them.
import extra/term_ui as ui
import extra/tui { Style }
import ./draft { Draft }
import ./inspection { FlawId, PrintId }

pub const unsaved_style = Style { color: :yellow }

// Returns the flaw that's selected now. If `selected` isn't one of them, that's the first.
pub fn flaw_list(draft: Draft, flaws: [FlawId], selected: FlawId) -> FlawId {
  inspection = draft.inspection()
  row = ui.list("flaws", flaws.size, flaws.find(selected) else 0, at => {
    flaw = flaws[at]
    is_unsaved = inspection.flaws[flaw].findings != draft.saved_findings(flaw)
    ui.row(() => {
      ui.label(if is_unsaved { "*" } else { "" }, style: unsaved_style, width: :fixed(2))
      ui.text(inspection.flaw_label(flaw), width: :fill)
    })
  })

  flaws[row]
}

// Returns the print that's selected now. A long name wraps, so that it can't hide a finding.
pub fn print_list(draft: Draft, flaw: FlawId, selected: PrintId) -> PrintId {
  inspection = draft.inspection()
  ui.list("prints", inspection.prints.size, selected, print => {
    (finding, saved) = (inspection.flaws[flaw].findings[print], draft.saved_findings(flaw)[print])
    ui.row(gap: 1, () => {
      ui.text(inspection.prints[print], style: Style { bold: true }, width: :percent(38))
      if finding == saved {
        ui.text(finding.name, width: :fill)
      } else {
        ui.text("{finding.name} (file: {saved.name})", style: unsaved_style, width: :fill)
      }
    })
  })
}
