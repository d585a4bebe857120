import ./fixtures { list_of, sample }

test "the sample's two misreadings are listed, with their prints" {
  study = Study.new(sample())
  list = study.family.inspection
  expect study.contradictions(none)
      .map(id => (list.flaws[id].name, list.names(prints_involved(study, id))))
    == [
      ("Speck by the mast", "London, Buenos Aires and Prague"),
      ("Grease pencil cross", "Amsterdam and Wellington"),
    ]
}

test "a contradiction says what doesn't fit, and what was seen" {
  expect explain(Study.new(list_of("ccaa accm")), 1) == [
    :title("f2 (s1)"),
    :plain("It fits best if it began on Common source, but:"),
    :warning("A should have it from Common source, and doesn't."),
    :heading("What the list says"),
    :item("Copied in B and C."),
    :item("Absent from A."),
    :item("Footage missing in D."),
  ]
}

test "a print that can't be below the damaged reel is given with the flaw that it lacks" {
  expect reasons(Study.new(list_of("pc ca")), 0)[1..] == [
    Line.warning("B has it, yet isn't below A."),
    Line.detail("It can't be, since it didn't inherit f2 (s1), which is copied in A."),
  ]
}

test "damage on two reels, and a copy that seems too early, are explained" {
  expect reasons(Study.new(list_of("pp")), 0)
    .has(:warning("It's physical on B too, and it can't have begun on both."))
  expect reasons(Study.new(list_of("pccc pacc paac pcaa")), 3)
    .has(:warning("B has it, yet seems to have been made before the damage."))
}
