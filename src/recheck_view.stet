// The suggestions of the Recheck page, in words.
import extra/term_ui as ui
import extra/tui { Style }
import ./inspection { Change, FlawId, Inspection }
import ./prose { Line, add_section }
import ./recheck { Recheck, Suggestion }

// Returns the row that's selected now.
pub fn suggestion_list(recheck: Recheck, selected: Size) -> Size {
  inspection = recheck.study.family.inspection
  ui.list("suggestions", recheck.suggestions.size, selected, row => {
    suggestion = recheck.suggestions[row]
    ui.text(inspection.flaw_label(suggestion.change.flaw), style: Style { bold: true })
    ui.column(padding: (2, 0), () => {
      ui.text(wording(inspection, suggestion.change))
      ui.text("leaves {counted(suggestion.left)}")
    })
  })
}

fn wording(inspection: Inspection, change: Change) -> Text {
  "{inspection.prints[change.print]}: {inspection.finding_under(change).name} to {change.to.name}"
}

fn counted(flaws: [FlawId]) -> Text { flaws.size.with_noun("contradiction", "contradictions") }

pub fn explain(recheck: Recheck, suggestion: Suggestion) -> List<Line> {
  (inspection, change) = (recheck.study.family.inspection, suggestion.change)
  now = recheck.study.contradictions(none)

  // Two flaws can share a name and a scene, so this gives its number too.
  var lines: List<Line> = [
    :title(inspection.flaw_label(change.flaw)),
    :plain("{wording(inspection, change)}, for flaw {change.flaw + 1} in the list."),
    :plain("The film has {counted(now)}, and would have {suggestion.left.size}."),
  ]
  add_section(edit lines, "It would add", flaws_only_in(inspection, suggestion.left, now))
  add_section(edit lines, "It would clear", flaws_only_in(inspection, now, suggestion.left))
  lines
}

fn flaws_only_in(inspection: Inspection, flaws: [FlawId], others: [FlawId]) -> List<Line> {
  shared = Set.of(others)
  flaws.filter(id => not shared.has(id)).map(id => Line.item(inspection.flaw_label(id)))
}

// What the page says if there may be other suggestions.
pub fn caveat(recheck: Recheck) -> Text? {
  if recheck.is_thorough or not recheck.is_done() { return none }
  reason = if recheck.tried < recheck.changes.size { "Time ran out" } else { "The list is large" }
  "{reason}, so only the likeliest changes were tried ({recheck.tried} of them)."
}

// What the page says while it has no suggestions to list.
pub fn status(recheck: Recheck) -> Text {
  if not recheck.is_done() {
    "Trying change {recheck.tried + 1} of {recheck.changes.size}…"
  } else if recheck.study.contradictions(none).is_empty() {
    "No suggestions. No flaw contradicts the tree."
  } else {
    "No suggestions. No change that was tried leaves fewer contradictions."
  }
}
