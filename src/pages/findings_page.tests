// The Findings page, and correcting a finding by hand.
import ../fixtures { list_of, sample }
import ../inspection { Inspection }
import ../sheet
import ../sitting { Sitting, down, up }

test "f shows each print's finding for the selected flaw, and the keys that change it" {
  var sitting = Sitting.new(sample())
  screen = sitting.press("f{down.repeat(3)}")
  expect screen.says("Paris absent") and screen.says("Rochester physical")
  expect screen.says("1 physical 2 copied 3 absent 4 missing u undo w save")
}

test "a long name hides neither a finding nor what the file says" {
  var sitting =
    Sitting.new(sheet.parse("flaw,scene,BFI National Archive nitrate print\nHair,Quay,p"))
  screen = sitting.press("f4")
  expect screen.says("missing (file: physical)") and screen.says("nitrate print")
}

test "the Findings page opens on a scene with no flaws" {
  var sitting = Sitting.new(Inspection.new(["A"], ["s1"], []))
  expect sitting.press("s\rf1").says("No flaws are listed.")
}

test "1 to 4 set the selected print's finding, which is marked with what the file says" {
  (key, shown) = each(
    ("1", "London physical (file: copied)"),
    ("2", "London copied"),
    ("3", "London absent (file: copied)"),
    ("4", "London missing (file: copied)"),
  )
  var sitting = Sitting.new(sample())
  screen = sitting.press("f\t{down}{key}")
  expect screen.says(shown) and screen.says("Paris copied")
  expect screen.says("* Hair in the gate") == (key != "2")
}

test "the other pages don't take those keys" {
  var sitting = Sitting.new(sample())
  expect not sitting.press("{each("t", "s", "c", "r")}1").says("unsaved")
}

test "narrowed to a later scene, a key corrects that scene's flaw" {
  var sitting = Sitting.new(list_of("pc pa / ca cc"))
  _ = sitting.press("s{down}\rf4")
  expect sitting.app.draft.inspection().flaws == list_of("pc pa / ma cc").flaws
}

test "corrections in a narrowed film move its ranks, and keep its scene and selected print" {
  var sitting = Sitting.new(sample())
  narrowed = sitting.press("s\r")
  expect narrowed.says("Paris #1") and narrowed.says("London #2")

  findings = sitting.press("f")
  expect findings.words().count("(Opening") == 3 and not findings.says("Tramline")

  moved = sitting.press("4t")
  expect moved.says("Narrowed to Opening titles") and moved.says("London #1")
  expect moved.selected().contains("Paris #5 part")

  gone = sitting.press("f{down}4{down}4t")
  expect gone.says("Paris missing") and gone.says("3 unsaved findings")

  restored = sitting.press("f3{up}3{up}2t")
  expect restored.says("Paris #1") and not restored.says("unsaved")
  _ = sitting.press("q")
  expect sitting.session.has_quit()
}
