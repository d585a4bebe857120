import ./fixtures { drawn_lists, list_of, sample }
import ./sheet

test "the sample's two misreadings are listed, with their prints" {
  study = Study.new(sample())
  list = study.family.inspection
  expect study.contradictions(none)
      .map(id => (list.flaws[id].name, list.names(prints_involved(study, id))))
    == [
      ("Speck by the mast", "London, Buenos Aires and Prague"),
      ("Grease pencil cross", "Amsterdam and Wellington"),
    ]
}

test "a contradiction says what doesn't fit, and what was seen" {
  expect explain(Study.new(list_of("ccaa accm")), 1) == [
    :title("f2 (s1)"),
    :plain("It fits best if it began on Common source, but:"),
    :warning("A should have it from Common source, and doesn't."),
    :heading("What the list says"),
    :item("Copied in B and C."),
    :item("Absent from A."),
    :item("Footage missing in D."),
  ]
}

test "a print that can't be below the damaged reel is given with the flaw that it lacks" {
  expect reasons(Study.new(list_of("pc ca")), 0)[1..] == [
    Line.warning("B has it, yet isn't below A."),
    Line.detail("It can't be, since it didn't inherit f2 (s1), which is copied in A."),
  ]
}

test "damage on two reels, and a copy that seems too early, are explained" {
  expect reasons(Study.new(list_of("pp")), 0)
    .has(:warning("It's physical on B too, and it can't have begun on both."))
  expect reasons(Study.new(list_of("pccc pacc paac pcaa")), 3)
    .has(:warning("B has it, yet seems to have been made before the damage."))
}

test "it says so if a flaw can't have begun anywhere" {
  list = sheet.parse("""
    flaw,scene,Oslo,Rome,Lima
    Hair,Quay,p,c,c
    Splice,Quay,p,c,a
    Speck,Quay,a,c,c
    """)
  study = Study.new(list)
  expect study.contradictions(none) == [2]
  expect list.names(prints_involved(study, 2)) == "Rome and Lima"
  expect reasons(study, 2) == [:plain("No reel in the tree could have passed it on.")]
}

test "the reasons name each print that doesn't fit, and the rest gives every finding" (seed: u64) {
  for list in drawn_lists(seed) {
    study = Study.new(list)
    for id in study.contradictions(none) {
      var blamed = List<PrintId>(), reported = List<(PrintId, Finding)>()
      for line in explain(study, id) {
        if line is :warning(text) { blamed.push(prints_named(list.prints, text)[0]) }
        if line is :item(text) {
          finding = Finding.all.first_where(each => text.lower_ascii().contains(each.name))
            else panic("an item gives a finding")
          for print in prints_named(list.prints, text) { reported.push((print, finding)) }
        }
      }

      traced = study.traces[id]
      expect blamed.sorted() == if traced.origin is none { [] } else { traced.misfits().sorted() }
      expect reported.sorted_by(((print, _)) => print)
        == list.print_ids().map(print => (print, list.flaws[id].findings[print]))
    }
  }
}

fn prints_named(prints: [Text], text: Str) -> List<PrintId> {
  text.words()
    .filter_map(word => prints.find_where(name => name == word.trim_suffix(",").trim_suffix(".")))
}
