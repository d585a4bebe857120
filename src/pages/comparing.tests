// Marking a print on the Family tree page, and comparing others with it.
import io
import system { FakeDisk }
import ../fixtures { jumbled_list, list_of, sample, text_of }
import ../sheet
import ../sitting { Screen, Sitting, down, end, escape, up }

with Fs, Disk, FileInfo, FileControl = FakeDisk.new()

// The rows of the tree that have the mark, from their names on.
fn marked_rows(screen: Screen) -> List<Text> {
  rows = screen.left_panel().rows.filter(row => row.contains("◆"))
  rows.map(row => "{row.replace("▾", "•").replace("▸", "•").cut_text("• ").1 else row}")
}

// What the right side says, if it's comparing.
fn comparison_on(screen: Screen) -> Text? {
  panel = screen.right_panel()
  if panel.title == "Comparison" { panel.words() } else { none }
}

fn compare(edit sitting: Sitting, marked: Str, selected: Str) -> Text? {
  _ = sitting.mark(marked)
  comparison_on(sitting.select(selected))
}

const london_and_canberra = "London is the cleaner. They share 1 flaw. "
  + "Only in London • Speck by the mast (The storm), copied "
  + "Only in Canberra • Torn perforation (The storm), copied • Cinch marks (The storm), physical"

test "m marks a print, moves the mark and clears it, and the key is on the screen" {
  var sitting = Sitting.new(sample())
  before = sitting.press(down)
  expect before.says("m marks one to compare") and marked_rows(before).is_empty()

  expect marked_rows(sitting.mark("Yukon")) == ["Yukon fragment ◆"]
  expect marked_rows(sitting.mark("Paris")) == ["Paris ◆"]
  expect sitting.press("m").words() == before.words()
}

test "on a lost or common source, m only says that a surviving print is needed" {
  var sitting = Sitting.new(sample())
  _ = sitting.mark("Paris")
  _ = sitting.select(each("Common source", "Lost source 1"))
  expect sitting.press("m").says("A surviving print is needed")
  expect marked_rows(sitting.screen()) == ["Paris ◆"]
}

test "m works from the right side too, but not on another page or to cancel quitting" {
  (keys, is_marked) =
    each(("\tm", true), ("smt", false), ("cmt", false), ("fmt", false), ("f4tqm", false))
  var sitting = Sitting.new(sample())
  expect marked_rows(sitting.press("{down}{keys}")).size == Int(is_marked)
}

test "the mark follows its print when a correction or an undo moves it" {
  var sitting = Sitting.new(list_of("apc"))
  _ = sitting.press("a")
  _ = sitting.mark("C")
  before = sitting.app.draft.study.family.places[2]
  _ = sitting.press("f2t")
  expect sitting.app.draft.study.family.places[2] != before
    and marked_rows(sitting.screen()) == ["C ◆"]
  expect marked_rows(sitting.press("u")) == ["C ◆"]
}

test "a long name hides neither the mark nor the rank" {
  var sitting = Sitting.new(
    sheet.parse("flaw,scene,Oslo,Deutsche Kinemathek 16mm copy\nHair,Quay,m,a\nDust,Quay,m,m")
  )
  expect marked_rows(sitting.press("s\rm")) == ["Deutsche Kinemath… #1 part ◆"]
}

test "two prints are compared in a scene, the same whichever is marked" {
  var sitting = Sitting.new(sample())
  _ = sitting.narrow_to(2)
  expect compare(edit sitting, "London", "Canberra") == london_and_canberra
  expect compare(edit sitting, "Canberra", "London") == london_and_canberra
}

test "the whole film is compared, and the mark stays when it's narrowed" {
  var sitting = Sitting.new(sample())
  _ = sitting.press("a")
  expect compare(edit sitting, "Rochester", "Canberra")
    == "Neither is cleaner. They share 9 flaws. "
      + "Only in Rochester • Punched cue mark (Opening titles), physical "
      + "Only in Canberra • Cinch marks (The storm), physical"

  expect marked_rows(sitting.narrow_to(0)) == ["Rochester #3 ◆"]
  expect comparison_on(sitting.select("Paris"))
    == "Paris is the cleaner. They share 1 flaw. Only in Paris No flaws. Only in Rochester "
      + "• Thumbprint on the title card (Opening titles), copied "
      + "• Punched cue mark (Opening titles), physical"
}

test "the evidence shows unless two prints are compared, and marking is no correction" {
  var sitting = Sitting.new(sample())
  _ = sitting.narrow_to(0)
  expect compare(edit sitting, "Ohio 16mm", "Canberra")
    == "Neither is cleaner. They share 2 flaws. "
      + "Only in Ohio 16mm No flaws. Only in Canberra No flaws."

  expect sitting.select("Lost source 1").says("Lost source 1, generation")
  expect sitting.press("m").says("A surviving print is needed")
  expect marked_rows(sitting.screen()) == ["Ohio 16mm #4 ◆"]

  expect sitting.select("Ohio 16mm").says("Ohio 16mm, generation")
  expect not sitting.press("m").says("◆")
  expect sitting.select("Canberra").says("Canberra, generation")

  expect sitting.press("u").says("There's nothing to undo.")
  _ = sitting.press("q")
  expect sitting.session.has_quit()
}

test "a comparison keeps up with a suggestion that's taken, and with its undoing" {
  var sitting = Sitting.new(sample())
  _ = sitting.narrow_to(2)
  _ = compare(edit sitting, "London", "Canberra")
  corrected = sitting.press("r\rt")
  expect marked_rows(corrected)[0].starts_with("London")
  expect corrected.selected().contains("Canberra")
  expect comparison_on(corrected)
    == london_and_canberra.replace("• Speck by the mast (The storm), copied", "No flaws.")

  undone = sitting.press("u")
  expect comparison_on(undone) == london_and_canberra
  expect marked_rows(undone)[0].starts_with("London")
}

test "two flaws with one name are compared as two" {
  var sitting = Sitting.with_file("""
    flaw,scene,Oslo,Rome,Lima
    Hair,Quay,a,c,c
    Stain,Storm,p,a,a
    Hair,Quay,a,p,a
    Splice,Storm,a,a,p
    """)
  _ = sitting.press("a")
  whole_film = "Oslo is the cleaner. They share no flaws. Only in Oslo • Stain (Storm), physical "
    + "Only in Rome • Hair (Quay), copied • Hair (Quay), physical"
  expect compare(edit sitting, "Oslo", "Rome") == whole_film

  _ = sitting.narrow_to(1)
  expect comparison_on(sitting.select("Rome"))
    == "Rome is the cleaner. They share no flaws. "
      + "Only in Oslo • Stain (Storm), physical Only in Rome No flaws."

  expect comparison_on(sitting.press(escape)) == whole_film
}

test "a print that has lost the scene isn't called cleaner than one that has it" {
  var sitting = Sitting.new(sample())
  _ = sitting.narrow_to(2)
  expect compare(edit sitting, "Paris", "Canberra")
    == "Neither is cleaner in the footage that both have. They share no flaws. "
      + "! 5 flaws can't be compared, since Paris is missing that footage. "
      + "Only in Paris No flaws in the footage that both have. "
      + "Only in Canberra No flaws in the footage that both have."
}

test "a marked print is still compared when its branch is closed" {
  var sitting = Sitting.new(sample())
  _ = sitting.press("a")
  open = compare(edit sitting, "London", "Paris")
  closed = sitting.press("a")
  expect marked_rows(closed).is_empty() and open is not none and comparison_on(closed) == open
}

test "a long comparison scrolls to its end, and the next starts at its top" {
  var sitting = Sitting.new(list_of("{"caa ".repeat(30)}acc"))
  _ = sitting.press("a")
  _ = compare(edit sitting, "A", "B")
  expect not sitting.screen().says("f31") and sitting.press("\t{end}").says("f31")
  expect sitting.press("\t{down}").says("C is the cleaner.")
}

// One restorer presses m where the other presses a key that does nothing.
test "marking changes nothing but the mark and the right side of the tree" (
  seed: u64,
  choices: List<u8>,
) {
  list = jumbled_list(seed)
  var marking = Sitting.with_file(text_of(list)), plain = Sitting.with_file(text_of(list))
  keys = [
    "m",
    "m",
    down,
    down,
    up,
    "a",
    "\r",
    "t",
    "t",
    "s",
    "c",
    "r",
    "f",
    "1",
    "3",
    "4",
    "u",
    escape,
  ]
  for choice in choices {
    key = keys[choice % keys.size]
    screen = marking.press(key)
    expected = plain.press(if key == "m" { "x" } else { key })
    expect screen.left_panel().words().replace(" ◆", "") == expected.left_panel().words()
    expect marking.app.page is :tree or screen.words() == expected.words()
    expect marking.app.draft.inspection().flaws == plain.app.draft.inspection().flaws
    expect marking.app.draft.unsaved == plain.app.draft.unsaved
  }

  expect io.read_text("list.csv") == text_of(list)
}
