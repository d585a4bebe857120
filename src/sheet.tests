import random

fn complaint(text: Str) -> Text {
  _ = parse(text) catch e { return e.message() }
  "none"
}

test "findings are words or letters, in any case" {
  read = parse("Flaw,Scene,Oslo,Rome,Lima,Cork\nHair,Quay, Physical ,c,A,missing\n")
  expect read.prints == ["Oslo", "Rome", "Lima", "Cork"]
  expect read.flaws
    == [Flaw { name: "Hair", scene: 0, findings: [:physical, :copied, :absent, :missing] }]
}

test "a scene is the same however it's capitalized, and wherever its rows are" {
  read = parse("flaw,scene,Oslo\nHair,Quay,a\nDust,Storm,a\nTear,QUAY ,a\n")
  expect read.scenes == ["Quay", "Storm"]
  expect read.flaws.map(flaw => flaw.scene) == [0, 1, 0]
}

test "a spreadsheet's semicolons, byte-order mark and empty rows are accepted" {
  read = parse("\u{feff}flaw;scene;Oslo\r\n;;\r\n\"Hair,\nlong\";Quay;c\r\n;;\r\n")
  expect read.flaws == [Flaw { name: "Hair, long", scene: 0, findings: [:copied] }]
}

test "commas in the names don't make them the separator" {
  read = parse("flaw;scene;Oslo, NFI, nitrate;Rome, CSC, 16mm\nHair;Reel 1, the quay;p;c\n")
  expect read.prints == ["Oslo, NFI, nitrate", "Rome, CSC, 16mm"]
}

test "a name can't send commands to the terminal" {
  expect parse("flaw,scene,\x1b[2J\nHair,Quay,a\n").prints == ["\u{fffd}[2J"]
}

test "an empty cell is never taken for absent" {
  expect complaint("flaw,scene,Oslo,Rome\nHair,Quay,c,\n")
    == `line 2: Rome has "", which isn't physical, copied, absent or missing`
  expect complaint("flaw,scene,Oslo,Rome\n\nHair,Quay,c\n")
    == "line 3 has 3 cells, but the first row has 4"
}

test "a mistake in the header is named" {
  expect parse(each("", "flaw,scene\n", "scene,flaw,Oslo\n", "Hair,Quay,c\n")) fails :bad_header
  expect complaint("flaw,scene,Oslo,\n") == "the print in column 4 has no name"
  expect complaint("flaw,scene,Oslo,OSLO\n") == "two prints are called OSLO"
  expect complaint("flaw,scene,Oslo\n") == "no flaws are listed"
}

test "a mistake in a row is given with its line" {
  expect complaint("flaw,scene,Oslo\nHair,,c\n") == "line 2 needs both a flaw and a scene"
  expect complaint("flaw,scene,Oslo\nHair,Quay,yes\n").starts_with(`line 2: Oslo has "yes"`)
  expect complaint("flaw,scene,Oslo\n\"Hair,Quay,c\n").contains("line 2")
}

test "any text is read or refused" (text: Text) {
  _ = complaint(text)
  _ = complaint("flaw,scene,Oslo\n{text}")
}

test "a list is read as it was written, whatever its separator and whatever is in its names" (
  seed: u64,
) {
  var rng = random.new(seed)
  separator: csv.Separator = each(',', ';', '\t', '|')
  mark = each(",", ";", "|", "\"")
  prints = List.filled_by(rng.between(1, 3), at => "P{at}{"{mark} x".repeat(rng.below(4))}")
  var text = "", flaws = List<Flaw>()
  csv.add_exact_row(edit text, ["flaw", "scene"] + prints, separator)

  scene = "Quay{"{mark} x".repeat(rng.below(3))}"
  for _ in 0..rng.between(1, 3) {
    name = "Hair{"{mark} x".repeat(rng.below(3))}"
    findings = prints.map(_ => Finding.all[rng.below(Finding.all.size)])
    csv.add_exact_row(edit text, [name, scene] + findings.map(each => "{each.name}"), separator)
    flaws.push(Flaw { name, scene: 0, findings })
  }

  read = parse(text)
  expect read.prints == prints and read.scenes == [scene] and read.flaws == flaws
}
