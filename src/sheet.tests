import random
import ./family { Family }
import ./fixtures { drawn_lists }
import ./inspection { Change }

fn complaint(text: Str) -> Text {
  _ = parse(text) catch e { return e.message() }
  "none"
}

test "findings are words or letters, in any case" {
  read = parse("Flaw,Scene,Oslo,Rome,Lima,Cork\nHair,Quay, Physical ,c,A,missing\n")
  expect read.prints == ["Oslo", "Rome", "Lima", "Cork"]
  expect read.flaws
    == [Flaw { name: "Hair", scene: 0, findings: [:physical, :copied, :absent, :missing] }]
}

test "a scene is the same however it's capitalized, and wherever its rows are" {
  read = parse("flaw,scene,Oslo\nHair,Quay,a\nDust,Storm,a\nTear,QUAY ,a\n")
  expect read.scenes == ["Quay", "Storm"]
  expect read.flaws.map(flaw => flaw.scene) == [0, 1, 0]
}

test "a spreadsheet's semicolons, byte-order mark and empty rows are accepted" {
  read = parse("\u{feff}flaw;scene;Oslo\r\n;;\r\n\"Hair,\nlong\";Quay;c\r\n;;\r\n")
  expect read.flaws == [Flaw { name: "Hair, long", scene: 0, findings: [:copied] }]
}

test "commas in the names don't make them the separator" {
  read = parse("flaw;scene;Oslo, NFI, nitrate;Rome, CSC, 16mm\nHair;Reel 1, the quay;p;c\n")
  expect read.prints == ["Oslo, NFI, nitrate", "Rome, CSC, 16mm"]
}

test "a name can't send commands to the terminal" {
  expect parse("flaw,scene,\x1b[2J\nHair,Quay,a\n").prints == ["\u{fffd}[2J"]
}

test "an empty cell is never taken for absent" {
  expect complaint("flaw,scene,Oslo,Rome\nHair,Quay,c,\n")
    == `line 2: Rome has "", which isn't physical, copied, absent or missing`
  expect complaint("flaw,scene,Oslo,Rome\n\nHair,Quay,c\n")
    == "line 3 has 3 cells, but the first row has 4"
}

test "a mistake in the header is named" {
  expect parse(each("", "flaw,scene\n", "scene,flaw,Oslo\n", "Hair,Quay,c\n")) fails :bad_header
  expect complaint("flaw,scene,Oslo,\n") == "the print in column 4 has no name"
  expect complaint("flaw,scene,Oslo,OSLO\n") == "two prints are called OSLO"
  expect complaint("flaw,scene,Oslo\n") == "no flaws are listed"
}

fn complaint_about_print(name: Str) -> Text {
  complaint("flaw,scene,Oslo,{name},Lima\nHair,Quay,c,c,a\n")
}

test "a print can't have a supposed source's name" {
  name =
    each("Lost source 1", "lost source 12", "COMMON SOURCE", "Lost source 99999999999999999999")
  expect complaint_about_print(name)
    == "the print called {name} needs another name, since such names are kept for supposed sources"
}

test "a name that's only like a supposed source's is fine" {
  name = each("Lost source", "Lost source reel", "Lost source 1b", "Common source 2", "Source 1")
  expect complaint_about_print(name) == "none"
}

test "no print can be added with a name that's already in the tree" (seed: u64) {
  for list in drawn_lists(seed) {
    family = Family.new(list)
    for node in 0..family.nodes.size {
      name = family.name(node)
      for spelling in [name, name.upper_ascii(), " {name.replace(" ", "  ")} "] {
        header = "flaw,scene,{list.prints.join(",")},{spelling}"
        expect complaint("{header}\nHair,Quay{",a".repeat(list.prints.size + 1)}") != "none"
      }
    }
  }
}

test "a mistake in a row is given with its line" {
  expect complaint("flaw,scene,Oslo\nHair,,c\n") == "line 2 needs both a flaw and a scene"
  expect complaint("flaw,scene,Oslo\nHair,Quay,yes\n").starts_with(`line 2: Oslo has "yes"`)
  expect complaint("flaw,scene,Oslo\n\"Hair,Quay,c\n").contains("line 2")
}

test "any text is read or refused" (text: Text) {
  _ = complaint(text)
  _ = complaint("flaw,scene,Oslo\n{text}")
}

test "a list is read as it was written, whatever its separator and whatever is in its names" (
  seed: u64,
) {
  var rng = random.new(seed)
  separator: csv.Separator = each(',', ';', '\t', '|')
  mark = each(",", ";", "|", "\"")
  prints = List.filled_by(rng.between(1, 3), at => "P{at}{"{mark} x".repeat(rng.below(4))}")
  var text = "", flaws = List<Flaw>()
  csv.add_exact_row(edit text, ["flaw", "scene"] + prints, separator)

  scene = "Quay{"{mark} x".repeat(rng.below(3))}"
  for _ in 0..rng.between(1, 3) {
    name = "Hair{"{mark} x".repeat(rng.below(3))}"
    findings = prints.map(_ => Finding.all[rng.below(Finding.all.size)])
    csv.add_exact_row(edit text, [name, scene] + findings.map(each => "{each.name}"), separator)
    flaws.push(Flaw { name, scene: 0, findings })
  }

  read = parse(text)
  expect read.prints == prints and read.scenes == [scene] and read.flaws == flaws
}

fn corrected(text: Str, flaw: Size, print: Size, to: Finding) -> Text {
  with_findings(text, parse(text).after(Change { flaw, print, to }))
}

test "a corrected cell stays a letter or a word, and keeps its capital, spaces and quotes" {
  (before, after) = each(
    ("c", "a"),
    ("C", "A"),
    ("copied", "absent"),
    ("Copied", "Absent"),
    ("COPIED", "Absent"),
    ("  p ", "  a "),
    (`" Missing"`, `" Absent"`),
  )
  expect corrected("flaw,scene,Oslo,Rome\nHair,Quay,{before},{before}\n", 0, 1, :absent)
    == "flaw,scene,Oslo,Rome\nHair,Quay,{before},{after}\n"
}

test "a byte order mark, line endings, empty rows and a last line with no ending all stay" {
  start = "\u{feff}flaw;scene;Oslo;Rome\r\n\"Hair; long\";Quay;Physical;Copied\r\n;;;\r\n"
    + "Hair;Quay; p ;c\r\nHair;Quay;Copied;"
  expect corrected("{start}Absent", 2, 1, :copied) == "{start}Copied"
}

fn one_of(edit rng: random.Rng, choices: [Text]) -> Text { choices[rng.below(choices.size)] }

// Writes one cell twice, in the same random way, with a finding for each.
fn cell_pair(edit rng: random.Rng, separator: Str, findings: [Finding]) -> List<Text> {
  quote = one_of(edit rng, ["", "\""])
  var spaces: List<Text> = ["", "", " ", "\u{a0}"]
  if separator != "\t" { spaces.push("\t") }
  if quote != "" { spaces.extend(["\n", "\r\n", "\r", "\t"]) }
  (before, after) = (one_of(edit rng, spaces), one_of(edit rng, spaces))

  spellings: List<Text> = [
    "p c a m",
    "P C A M",
    "physical copied absent missing",
    "Physical Copied Absent Missing",
  ]
  words = one_of(edit rng, spellings).words().list().map(word => "{word}")
  findings.map(finding => "{quote}{before}{words[Int(finding)]}{after}{quote}")
}

test "a corrected list is the same text as if it had been written that way" (seed: u64) {
  var rng = random.new(seed)
  separator = one_of(edit rng, [",", ";", "\t", "|"])
  breaks: List<Text> = ["\n", "\r\n", "\n\n", "\r\n{separator}\r\n\r\n", "\n \n", "\n\"\"\n"]
  names: List<Text> = ["Hair", "c", "=1", " Écaille ", "\"a\n\"\"b\"\"{separator}\r\nc\""]
  start = one_of(edit rng, ["", "\u{feff}"]) + one_of(edit rng, breaks + [""])
  var before = start + "flaw,scene,Oslo,Rome".replace(",", separator)
  var after = copy before
  for _ in 0..rng.between(1, 5) {
    row = "{one_of(edit rng, breaks)}{one_of(edit rng, names)}{separator}{one_of(edit rng, names)}"
    before.add(row)
    after.add(row)
    for _ in 0..2 {
      findings = List.filled_by(2, _ => Finding.all[rng.below(4)])
      cells = cell_pair(edit rng, separator, findings)
      before.add(separator + cells[0])
      after.add(separator + cells[1])
    }
  }

  end = one_of(edit rng, breaks + [""])
  expect with_findings(before + end, parse(after + end)) == after + end
}
