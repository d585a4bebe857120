import ./fixtures { drawn_lists, list_of }

fn described(words: Str, scene: SceneId? = none) -> List<Line> {
  list = list_of(words)
  compare(list, 0, 1, scene).describe(list)
}

test "each print's own flaws are listed in order, and those that both have are counted" {
  expect described("ac pc ca cp / aa cc ap pp") == [
    :title("A is the cleaner."),
    :plain("They share 4 flaws."),
    :heading("Only in A"),
    :item("f3 (s1), copied"),
    :heading("Only in B"),
    :item("f1 (s1), copied"),
    :item("f7 (s2), physical"),
  ]
}

test "a scene leaves out the others' flaws and missing footage" {
  expect described("ac ac cc cm / pa", 1) == [
    :title("B is the cleaner."),
    :plain("They share no flaws."),
    :heading("Only in A"),
    :item("f5 (s2), physical"),
    :heading("Only in B"),
    :plain("No flaws."),
  ]
}

test "a flaw in footage that the other print is missing doesn't count against a print" {
  expect described("cm pm am ac mc cc") == [
    :title("A is the cleaner in the footage that both have."),
    :plain("They share 1 flaw."),
    :warning("1 flaw can't be compared, since A is missing that footage."),
    :warning("3 flaws can't be compared, since B is missing that footage."),
    :heading("Only in A"),
    :plain("No flaws in the footage that both have."),
    :heading("Only in B"),
    :item("f4 (s1), copied"),
  ]
}

test "a print that has none of the scene isn't the cleaner" {
  expect described(each("cm pm", "mc mp", "mm"))[0]
    == :title("Neither is cleaner in the footage that both have.")
}

test "a list with no flaws can be compared" {
  list = Inspection.new(["A", "B"], [], [])
  expect compare(list, 0, 1, none).describe(list)[0] == :title("Neither is cleaner.")
}

// A slow model: sorts each flaw by its pair of findings.
fn model(list: Inspection, one: PrintId, other: PrintId, scene: SceneId?) -> Comparison {
  var first = Side { print: one, own: [], missing: 0 }
  var second = Side { print: other, own: [], missing: 0 }, shared: Size = 0
  for id, flaw in list.flaws {
    if scene is some(only) and flaw.scene != only { continue }
    match (flaw.findings[one], flaw.findings[other]) {
      (:missing, :missing) =>
        (first.missing, second.missing) = (first.missing + 1, second.missing + 1)
      (:missing, _) => first.missing += 1
      (_, :missing) => second.missing += 1
      (:absent, :absent) => {}
      (_, :absent) => first.own.push(id)
      (:absent, _) => second.own.push(id)
      else => shared += 1
    }
  }

  Comparison { first, second, shared }
}

test "any two prints compare as the model says, in either order" (seed: u64, scene: u8?) {
  narrowed: SceneId? = scene.map(number => SceneId(number % 3))
  for list in drawn_lists(seed) {
    for other in 0..list.prints.size {
      for one in 0..other {
        expected = model(list, one, other, narrowed)
        expect compare(list, one, other, narrowed) == expected
        expect compare(list, other, one, narrowed) == expected
      }
    }
  }
}
