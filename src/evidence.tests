import ./fixtures { list_of }

fn about(name: Str, words: Str) -> List<Line> {
  study = Study.new(list_of(words))
  for node in 0..study.family.nodes.size {
    if study.family.name(node) == name { return about_node(study, node, none) }
  }

  panic("there's no {name}")
}

test "a lost source lists the flaws that its prints share" {
  expect about("Lost source 1", "ccca ccma cccc") == [
    :title("Lost source 1, generation 1"),
    :plain("Not among the surviving prints. It's the likely source of A, B and C."),
    :heading("Flaws that began here"),
    :item("f1 (s1)"),
    :detail("Copied in A, B and C."),
    :item("f2 (s1)"),
    :detail("Copied in A and B. Footage missing in C."),
    :heading("Flaws from above"),
    :item("f3 (s1)"),
    :detail("From Common source."),
  ]
}

test "a print says which of its copies have each of its physical flaws" {
  lines = about("A", "pcc pca paa")
  expect lines.has(:detail("Physical here. Copied in C and B."))
  expect lines.has(:detail("Physical here. Copied in B. It came too late for C."))
  expect lines.has(:detail("Physical here. It came too late for C and B."))
}

test "missing footage is shown as missing, and never as absent" {
  expect about("B", "pc pm / cc cm") == [
    :title("B, generation 2"),
    :plain("A surviving print, likely made from A."),
    :heading("Flaws from above"),
    :item("f1 (s1)"),
    :detail("From A, and copied here."),
    :item("f3 (s2)"),
    :detail("From Common source, and copied here."),
    :item("f4 (s2)"),
    :detail("From Common source, in footage that's missing here."),
    :heading("Missing footage"),
    :item("s1: 1 of 2 flaws can't be checked"),
    :item("s2: 1 of 2 flaws can't be checked"),
  ]
}

test "a flaw that contradicts the tree isn't offered as plain evidence" {
  lines = about("A", "cca acc")
  expect lines.has(:warning("f2 (s1)"))
    and lines.has(:detail("From Common source, yet absent here."))
}

test "a print whose place is left open by missing footage says so" {
  lines = about("E", "cccam ccaam")
  expect lines[0] == :title("E, generation 1 to 3")
  expect lines.has(
    :warning(
      "It may belong under Lost source 1 or Lost source 2. The footage that would tell is missing."
    )
  )
}

test "a reel that may have had a flaw from a lost source says which" {
  name = each("B", "Lost source 1")
  lines = about(name, "caa / cma")
  expect lines[0] == :title("{name}, generation 1 to 2")
  expect lines[2] == :warning(
    "It may come from a lost source that had f2 (s2). The footage that would tell is missing."
  )
}
