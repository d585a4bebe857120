import ./fixtures { drawn_lists, list_of, sample }
import ./sheet

fn about(name: Str, words: Str) -> List<Line> {
  study = Study.new(list_of(words))
  for node in 0..study.family.nodes.size {
    if study.family.name(node) == name { return about_node(study, node, none) }
  }

  panic("there's no {name}")
}

test "a lost source lists the flaws that its prints share" {
  expect about("Lost source 1", "ccca ccma cccc") == [
    :title("Lost source 1, generation 1"),
    :plain("Not among the surviving prints. It's the likely source of A, B and C."),
    :heading("Flaws that began here"),
    :item("f1 (s1)"),
    :detail("Copied in A, B and C."),
    :item("f2 (s1)"),
    :detail("Copied in A and B. Footage missing in C."),
    :heading("Flaws from above"),
    :item("f3 (s1)"),
    :detail("From Common source."),
  ]
}

test "a print says which of its copies have each of its physical flaws" {
  lines = about("A", "pcc pca paa")
  expect lines.has(:detail("Physical here. Copied in C and B."))
  expect lines.has(:detail("Physical here. Copied in B. It came too late for C."))
  expect lines.has(:detail("Physical here. It came too late for C and B."))
}

test "a print can head the tree, and a flaw can begin in footage that it's missing" {
  study = Study.new(sheet.parse("flaw,scene,Oslo,Rome\nHair,Quay,p,c\nStain,Storm,m,c"))
  expect about_node(study, study.family.places[0], none) == [
    :title("Oslo, generation 0"),
    :plain("A surviving print, at the top of the tree."),
    :heading("Flaws that began here"),
    :item("Hair (Quay)"),
    :detail("Physical here. Copied in Rome."),
    :item("Stain (Storm)"),
    :detail("In footage that's missing here. Copied in Rome."),
    :heading("Missing footage"),
    :item("Storm: 1 of 1 flaw can't be checked"),
  ]
  expect about_node(study, study.family.places[1], none)[2..] == [
    Line.heading("Flaws from above"),
    Line.item("Hair (Quay)"),
    Line.detail("From Oslo, and copied here."),
    Line.item("Stain (Storm)"),
    Line.detail("From Oslo, and copied here."),
  ]
}

test "missing footage is shown as missing, and never as absent" {
  expect about("B", "pc pm / cc cm") == [
    :title("B, generation 2"),
    :plain("A surviving print, likely made from A."),
    :heading("Flaws from above"),
    :item("f1 (s1)"),
    :detail("From A, and copied here."),
    :item("f3 (s2)"),
    :detail("From Common source, and copied here."),
    :item("f4 (s2)"),
    :detail("From Common source, in footage that's missing here."),
    :heading("Missing footage"),
    :item("s1: 1 of 2 flaws can't be checked"),
    :item("s2: 1 of 2 flaws can't be checked"),
  ]
}

test "a flaw that contradicts the tree isn't offered as plain evidence" {
  lines = about("A", "cca acc")
  expect lines.has(:warning("f2 (s1)"))
    and lines.has(:detail("From Common source, yet absent here."))
}

test "a print whose place is left open by missing footage says so" {
  lines = about("E", "cccam ccaam")
  expect lines[0] == :title("E, generation 1 to 3")
  expect lines.has(
    :warning(
      "It may belong under Lost source 1 or Lost source 2. The footage that would tell is missing."
    )
  )
}

test "a reel that may have had a flaw from a lost source says which" {
  name = each("B", "Lost source 1")
  lines = about(name, "caa / cma")
  expect lines[0] == :title("{name}, generation 1 to 2")
  expect lines[2] == :warning(
    "It may come from a lost source that had f2 (s2). The footage that would tell is missing."
  )
}

// The warnings that come before the first heading.
fn reasons(study: Study, node: NodeId, scene: SceneId?) -> List<Text> {
  lines = about_node(study, node, scene)
  end = lines.find_where(line => line is :heading(_)) else lines.size
  lines[..end].filter_map(line => if line is :warning(text) { copy text } else { none })
}

fn follows_from(name: Str) -> Text {
  "Its range follows from {name}, whose place is left open by missing footage."
}

test "a clean print whose range comes from above says so, even when narrowed to a scene" {
  study = Study.new(list_of("caa / cam / {"acm ".repeat(20)}"))
  (family, scene) = (study.family, each(none, some(SceneId(2))))
  expect about_node(study, family.places[0], scene)[0] == :title("A, generation 2 to 3")
  expect reasons(study, family.places[0], scene) == [follows_from("Lost source 1")]
  expect reasons(study, family.places[1], scene) == []

  for node in [1, family.places[2]] {
    [own] = reasons(study, node, scene) else panic("it should have one warning")
    expect own.starts_with("It may")
  }
}

test "the sample's ranges follow from two lost sources" {
  study = Study.new(sample())
  var followers = List<Text>()
  for node in 0..study.family.nodes.size {
    for reason in reasons(study, node, none) {
      if reason.strip_prefix("Its range follows from ") is some(rest) {
        followers.push("{study.family.name(node)}: {rest.cut(',').0}")
      }
    }
  }

  expect followers == [
    "London: Lost source 1",
    "Rochester: Lost source 1",
    "Canberra: Lost source 1",
    "Wellington: Lost source 1",
    "Amsterdam: Lost source 2",
    "Lost source 3: Lost source 2",
    "Prague: Lost source 2",
  ]
}

test "each range has its own warning, or names the nearest above it that has one" (seed: u64) {
  for list in drawn_lists(seed) {
    study = Study.new(list)
    var warned = List<NodeId>()
    for node, generation in study.generations {
      given = reasons(study, node, none)
      expect reasons(study, node, some(1)) == given
      if generation.least == generation.most {
        expect given == []
      } else if given.size > 0 and given.all(reason => reason.starts_with("It may")) {
        warned.push(node)
      } else {
        nearest = study.family.ancestors[node].filter(above => warned.has(above)).max()
        expect nearest is some(above) and given == [follows_from(study.family.name(above))]
      }
    }
  }
}
