// What the screen shows, and what each key does.
import io
import extra/term_ui as ui
import extra/tui { Style }
import ./branches { Branches }
import ./comparison
import ./contradictions
import ./draft { Draft }
import ./evidence
import ./findings_view
import ./inspection { Change, Finding, FlawId, PrintId, SceneId }
import ./prose { Line }
import ./recheck_view
import ./scenes
import ./study { Study }
import ./tree_view

pub table Page   | key: Char | title: Str {
  tree           | 't'       | "Family tree"
  scenes         | 's'       | "Scenes"
  contradictions | 'c'       | "Contradictions"
  recheck        | 'r'       | "Recheck"
  findings       | 'f'       | "Findings"
}

table key_for(finding: Finding) -> Char {
  :physical => '1'
  :copied   => '2'
  :absent   => '3'
  :missing  => '4'
}

pub data App {
  draft: Draft,
  page: Page = :tree,
  branches: Branches = Branches.new(),
  // The print that the selected one is compared with. A correction can move a print's node.
  marked: PrintId? = none,
  // The scene that the tree, the contradictions and the findings are narrowed to.
  scene: SceneId? = none,
  scene_row: Size = 0,
  contradiction_row: Size = 0,
  suggestion_row: Size = 0,
  // What's selected on the Findings page.
  flaw: FlawId = 0,
  print: PrintId = 0,
  // What the last key did, if the page doesn't show that.
  notice: Text? = none,
  is_asking_to_quit: Bool = false,
}

fn App.show_print(edit self, study: Study, print: PrintId) {
  @branches.select(study.family, study.family.places[print])
  @page = :tree
}

fn App.narrow(edit self, study: Study, scene: SceneId) {
  (@scene, @contradiction_row, @page) = (scene, 0, :tree)
  @branches.open_all(study.family)
  if scenes.nearest(study, scene).first() is some(best) { @show_print(study, best.print) }
}

fn App.toggle_mark(edit self, study: Study) {
  // **Marking changes nothing in the tree, the findings, or what can be undone or saved.**
  claim identical(self, App { ..old self, marked: @marked, notice: @notice })

  print = study.family.nodes[@branches.selected].print else {
    @notice = "A surviving print is needed, since a lost source can't be compared."
    return
  }

  @marked = if @marked == print { none } else { print }
}

// Brings the selections up to date after the findings have changed.
fn App.catch_up(edit self, before: Study) {
  @branches.carry_over(before.family, @draft.study.family)
  @suggestion_row = 0
}

fn App.correct(edit self, change: Change) {
  before = @draft.study
  @draft.correct(change)
  @catch_up(before.value)
}

fn App.undo(edit self) {
  before = @draft.study
  reversal = @draft.undo() else {
    @notice = "There's nothing to undo."
    return
  }

  @catch_up(before.value)
  inspection = before.family.inspection
  spot = "{inspection.flaw_label(reversal.flaw)} in {inspection.prints[reversal.print]}"
  @notice = "Took back {spot}, {reversal.to.name} to {inspection.finding_under(reversal).name}."
}

fn App.save(edit self) {
  count = @draft.save() catch e {
    @notice = "Not saved: {why_not_saved(e)}. Your corrections are still here."
    return
  }

  @notice = if count == 0 {
    "There's nothing to save."
  } else {
    "Saved {count.with_noun("finding", "findings")} to {@draft.file.path}."
  }
}

fn why_not_saved(error: io.Error) -> Text {
  if error.reason is :changed {
    "the file has changed since it was last read or saved"
  } else {
    "can't write {error.unquoted()}"
  }
}

fn App.quit_or_warn(edit self) {
  if @draft.unsaved == 0 { return ui.quit() }
  @is_asking_to_quit = true
  @notice =
    "Not everything is saved. Press q again to quit without saving, or any other key to cancel."
}

// Any key clears the notice. Returns whether the key answered the warning about quitting, since it
// then does nothing else.
fn App.dismiss_notice(edit self, event: tui.Event) -> Bool {
  was_asking = @is_asking_to_quit
  (@notice, @is_asking_to_quit) = (none, false)
  if was_asking and event is :key(:char('q'), :plain) { ui.quit() }
  was_asking and event is not :key(:char('c'), :ctrl)
}

pub fn show(edit app: App) {
  ui.intercept_keys(event => app.dismiss_notice(event))

  study = app.draft.study
  page_bar(study, edit app)
  if app.scene is some(scene) and app.page is not :scenes {
    ui.label(" Narrowed to {study.family.inspection.scenes[scene]}", style: Style { color: :green })
  }

  match app.page {
    :tree => tree_page(study, edit app)
    :scenes => scenes_page(study, edit app)
    :contradictions => contradictions_page(study, edit app)
    :recheck => recheck_page(edit app)
    :findings => findings_page(edit app)
  }

  if ui.is_pressed(:char('u')) { app.undo() }
  if ui.is_pressed(:char('w')) { app.save() }
  if app.scene is not none and ui.is_pressed(:escape, help: "whole film") { app.scene = none }
  if ui.is_pressed(:char('q'), help: "quit") { app.quit_or_warn() }
  if app.notice is some(notice) { ui.text(notice, style: Style { bold: true }) }
  is_editing = app.page is :recheck | :findings or app.draft.can_undo() or app.draft.unsaved > 0
  if is_editing { editing_line(app) }
  help_line()
}

// The help line has no room for these keys on 80 columns.
fn editing_line(app: App) {
  ui.row(gap: 2, () => {
    if app.page is :findings {
      for finding in Finding.all { key_hint(key_for(finding), finding.name) }
    }

    key_hint('u', "undo")
    key_hint('w', "save")
    if app.draft.unsaved > 0 {
      count = app.draft.unsaved.with_noun("unsaved finding", "unsaved findings")
      ui.label(count, style: findings_view.unsaved_style, align: :right, width: :fill)
    }
  })
}

fn key_hint(key: Char, action: Str) {
  ui.row(gap: 1, () => {
    ui.label("{key}", style: Style { bold: true })
    ui.label(action, style: Style { dim: true })
  })
}

// The lists handle the arrows and Tab themselves, so `key_help` doesn't know of those.
fn help_line() {
  ui.row(gap: 2, () => {
    ui.label("↑↓ move  tab other side", style: Style { dim: true })
    ui.key_help()
  })
}

fn page_bar(study: Study, edit app: App) {
  ui.row(
    gap: 1,
    () => for page in Page.all {
      count = if page is :contradictions { " ({study.contradictions(app.scene).size})" } else { "" }
      is_current = page == app.page
      style = Style { bold: is_current, underline: is_current, dim: not is_current }
      ui.row(() => {
        ui.label(" {page.key} ", style: Style { color: :cyan, bold: true })
        ui.label("{page.title}{count}", style: style)
        if ui.is_clicked() or ui.is_pressed(:char(page.key)) { app.page = page }
      })
    },
  )
}

// Every page has a list on the left, and on the right more about the list's selected row.
fn list_panel(title: Str, children: fn()) { ui.panel(title, width: :percent(46), children) }

fn text_panel(title: Str, subject: Str, lines: [Line]) {
  ui.panel(title, width: :fill, padding: (1, 0), () => prose.show(subject, lines))
}

fn message_panel(message: Str) {
  ui.panel("", height: :fill, padding: (1, 0), () => ui.text(message))
}

fn tree_page(study: Study, edit app: App) {
  ui.row(height: :fill, () => {
    // The help line has no room for this key on 80 columns.
    list_panel("Prints (m marks one to compare)", () => {
      tree_view.show(study, edit app.branches, app.scene, app.marked)
    })

    node = app.branches.selected
    inspection = study.family.inspection
    if app.marked is some(marked)
        and study.family.nodes[node].print is some(print)
        and print != marked {
      lines = comparison.compare(inspection, marked, print, app.scene).describe(inspection)
      text_panel("Comparison", "prints {marked} and {print}", lines)
    } else {
      text_panel("Evidence", "node {node}", evidence.about_node(study, node, app.scene))
    }
  })

  if ui.is_pressed(:char('m')) { app.toggle_mark(study) }
}

fn scenes_page(study: Study, edit app: App) {
  names = study.family.inspection.scenes
  ui.row(height: :fill, () => {
    list_panel("Scenes", () => {
      app.scene_row = ui.list("scenes", names.size, app.scene_row, scene => ui.label(names[scene]))
    })

    scene = app.scene_row
    text_panel("Nearest the original", "scene {scene}", scenes.describe(study, scene))
    if ui.is_pressed(:enter, help: "narrow the tree") { app.narrow(study, scene) }
  })
}

fn contradictions_page(study: Study, edit app: App) {
  inspection = study.family.inspection
  flaws = study.contradictions(app.scene)
  if flaws.is_empty() {
    place = if app.scene is none { "" } else { " in this scene" }
    return message_panel("No flaw{place} contradicts the tree.")
  }

  ui.row(height: :fill, () => {
    list_panel("Flaws", () => {
      app.contradiction_row = ui.list("contradictions", flaws.size, app.contradiction_row, row => {
        ui.text(inspection.flaw_label(flaws[row]), style: Style { bold: true })
        ui.label("  {inspection.names(contradictions.prints_involved(study, flaws[row]))}")
      })
    })

    flaw = flaws[app.contradiction_row]
    text_panel("Why it doesn't fit", "flaw {flaw}", contradictions.explain(study, flaw))

    if ui.is_pressed(:enter, help: "find in the tree") {
      app.show_print(study, study.traces[flaw].misfits()[0])
    }
  })
}

// The first step is taken at once. If that finishes the search, as it does for a list like the
// sample, keys that were typed ahead find its suggestions. Otherwise a timer takes the other steps.
fn recheck_page(edit app: App) {
  if app.draft.recheck is none { app.draft.advance_recheck() }
  recheck = app.draft.recheck else panic("it has begun")
  if not recheck.is_done() and ui.every("recheck", 1ms) { app.draft.advance_recheck() }
  if recheck_view.caveat(recheck) is some(caveat) {
    ui.text(" {caveat}", style: Style { color: :yellow })
  }

  if not recheck.is_done() or recheck.suggestions.is_empty() {
    return message_panel(recheck_view.status(recheck))
  }

  ui.row(height: :fill, () => {
    list_panel("Suggestions for the whole film", () => {
      app.suggestion_row = recheck_view.suggestion_list(recheck, app.suggestion_row)
    })

    suggestion = recheck.suggestions[app.suggestion_row]
    lines = recheck_view.explain(recheck, suggestion)
    text_panel("What it would do", "suggestion {suggestion.change}", lines)
    if ui.is_pressed(:enter, help: "correct it") { app.correct(suggestion.change) }
  })
}

fn findings_page(edit app: App) {
  flaws = app.draft.inspection().flaws_in(app.scene)
  if flaws.is_empty() { return message_panel("No flaws are listed.") }

  ui.row(height: :fill, () => {
    list_panel("Flaws", () => {
      app.flaw = findings_view.flaw_list(app.draft, flaws, app.flaw)
    })

    ui.panel("On each print", width: :fill, () => {
      app.print = findings_view.print_list(app.draft, app.flaw, app.print)
    })
  })

  for to in Finding.all {
    if ui.is_pressed(:char(key_for(to))) {
      app.correct(Change { flaw: app.flaw, print: app.print, to })
    }
  }
}
