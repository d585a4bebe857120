// What the screen shows, and what each key does.
import extra/term_ui as ui
import extra/tui { Style }
import ./branches { Branches }
import ./contradictions
import ./evidence
import ./inspection { PrintId, SceneId }
import ./prose { Line }
import ./scenes
import ./study { Study }
import ./tree_view

pub table Page   | key: Char | title: Str {
  tree           | 't'       | "Family tree"
  scenes         | 's'       | "Scenes"
  contradictions | 'c'       | "Contradictions"
}

pub data App {
  page: Page = :tree,
  branches: Branches = Branches.new(),
  // The scene that the tree and the contradictions are narrowed to.
  scene: SceneId? = none,
  scene_row: Size = 0,
  contradiction_row: Size = 0,
}

fn App.show_print(edit self, study: Study, print: PrintId) {
  @branches.select(study.family, study.family.places[print])
  @page = :tree
}

fn App.narrow(edit self, study: Study, scene: SceneId) {
  (@scene, @contradiction_row, @page) = (scene, 0, :tree)
  @branches.open_all(study.family)
  if scenes.nearest(study, scene).first() is some(best) { @show_print(study, best.print) }
}

pub fn show(study: Study, edit app: App) {
  page_bar(study, edit app)
  if app.scene is some(scene) and app.page is not :scenes {
    ui.label(" Narrowed to {study.family.inspection.scenes[scene]}", style: Style { color: :green })
  }

  match app.page {
    :tree => tree_page(study, edit app)
    :scenes => scenes_page(study, edit app)
    :contradictions => contradictions_page(study, edit app)
  }

  if app.scene is not none and ui.is_pressed(:escape, help: "whole film") { app.scene = none }
  if ui.is_pressed(:char('q'), help: "quit") { ui.quit() }
  help_line()
}

// The lists handle the arrows and Tab themselves, so `key_help` doesn't know of those.
fn help_line() {
  ui.row(gap: 2, () => {
    ui.label("↑↓ move  tab other side", style: Style { dim: true })
    ui.key_help()
  })
}

fn page_bar(study: Study, edit app: App) {
  ui.row(
    gap: 1,
    () => for page in Page.all {
      count = if page is :contradictions { " ({study.contradictions(app.scene).size})" } else { "" }
      is_current = page == app.page
      style = Style { bold: is_current, underline: is_current, dim: not is_current }
      ui.row(() => {
        ui.label(" {page.key} ", style: Style { color: :cyan, bold: true })
        ui.label("{page.title}{count}", style: style)
        if ui.is_clicked() or ui.is_pressed(:char(page.key)) { app.page = page }
      })
    },
  )
}

// Every page has a list on the left, and on the right some text about the list's selected row.
fn list_panel(title: Str, children: fn()) { ui.panel(title, width: :percent(46), children) }

fn text_panel(title: Str, subject: Str, lines: [Line]) {
  ui.panel(title, width: :fill, padding: (1, 0), () => prose.show(subject, lines))
}

fn tree_page(study: Study, edit app: App) {
  ui.row(height: :fill, () => {
    list_panel("Prints", () => tree_view.show(study, edit app.branches, app.scene))
    node = app.branches.selected
    text_panel("Evidence", "node {node}", evidence.about_node(study, node, app.scene))
  })
}

fn scenes_page(study: Study, edit app: App) {
  names = study.family.inspection.scenes
  ui.row(height: :fill, () => {
    list_panel("Scenes", () => {
      app.scene_row = ui.list("scenes", names.size, app.scene_row, scene => ui.label(names[scene]))
    })

    scene = app.scene_row
    text_panel("Nearest the original", "scene {scene}", scenes.describe(study, scene))
    if ui.is_pressed(:enter, help: "narrow the tree") { app.narrow(study, scene) }
  })
}

fn contradictions_page(study: Study, edit app: App) {
  inspection = study.family.inspection
  flaws = study.contradictions(app.scene)
  if flaws.is_empty() {
    place = if app.scene is none { "" } else { " in this scene" }
    return ui.panel(
      "",
      height: :fill,
      padding: (1, 0),
      () => ui.text("No flaw{place} contradicts the tree."),
    )
  }

  ui.row(height: :fill, () => {
    list_panel("Flaws", () => {
      app.contradiction_row = ui.list("contradictions", flaws.size, app.contradiction_row, row => {
        ui.text(inspection.flaw_label(flaws[row]), style: Style { bold: true })
        ui.label("  {inspection.names(contradictions.prints_involved(study, flaws[row]))}")
      })
    })

    flaw = flaws[app.contradiction_row]
    text_panel("Why it doesn't fit", "flaw {flaw}", contradictions.explain(study, flaw))

    if ui.is_pressed(:enter, help: "find in the tree") {
      app.show_print(study, study.traces[flaw].misfits()[0])
    }
  })
}
