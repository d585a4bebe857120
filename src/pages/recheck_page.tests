// The Recheck page, and taking its suggestions.
import clock { FakeClock }
import io
import system { FakeDisk }
import ../fixtures { list_of, misread_history, padded, sample, sample_text }
import ../sitting { Sitting, down }

with Fs, Disk, FileInfo, FileControl = FakeDisk.new()

test "r lists the whole film's suggestions, even when it's narrowed" {
  var sitting = Sitting.new(sample())
  expect sitting.press("{each("", "s{down}\r")}r").left_panel().words()
    == "Speck by the mast (The storm) London: copied to absent leaves 1 contradiction "
      + "Speck by the mast (The storm) Prague: copied to absent leaves 1 contradiction "
      + "Grease pencil cross (Homecoming) Wellington: physical to absent leaves 1 contradiction "
      + "Grease pencil cross (Homecoming) Amsterdam: physical to absent leaves 1 contradiction"
}

test "a suggestion gives its flaw's number, and how many contradictions it would leave" {
  expect Sitting.new(sample()).press("r").right_panel().words()
    == "Speck by the mast (The storm) London: copied to absent, for flaw 12 in the list. "
      + "The film has 2 contradictions, and would have 1. "
      + "It would clear • Speck by the mast (The storm)"
}

test "a suggestion names what it would clear, and taking it moves the tree" {
  var sitting = Sitting.with_file("""
    flaw,scene,Oslo,Rome,Lima
    Tramline,Quay,p,c,m
    Hair,Quay,p,c,m
    Splice,Quay,p,c,m
    Stain,Storm,c,a,m
    """)
  expect sitting.press("r").says("Contradictions (3)")
  for keys in ["", down, down] {
    screen = sitting.press(keys)
    expect not screen.says("would add")
    expect screen.right_panel().words_after("It would clear")
      == "• Tramline (Quay) • Hair (Quay) • Splice (Quay)"
  }

  _ = sitting.press("\r")
  family = sitting.app.draft.study.family
  expect family.parent(family.places[1]) == family.places[0]
}

test "a suggestion names what it would add, too" {
  var sitting = Sitting.new(list_of("pca pca pca caa acc"))
  expect sitting.press("r").right_panel().words_after("would have")
    == "1. It would add • f5 (s1) It would clear • f1 (s1) • f2 (s1) • f3 (s1)"
}

test "it says so if there are contradictions that no one change would lessen" {
  var sitting = Sitting.new(list_of("ppp"))
  expect sitting.press("r").says("No suggestions. No change")
}

test "the page says so if it tried only the likeliest changes, whether or not any helped" {
  (words, shown) = each(("pc pc ca", "leaves 0"), ("ppp", "No suggestions."))
  prints = each(20, 21)
  var sitting = Sitting.new(padded(list_of(words), prints, 3))
  screen = sitting.press("r")
  expect screen.says(shown) and screen.says("only the likeliest") == (prints == 21)
}

// This clock moves on whenever it's read, so each step has time for one batch.
test "a long search shows its progress, and takes keys" with Clock = FakeClock { step: 150 } {
  var sitting = Sitting.new(sample())
  expect sitting.press("r").says("Trying change")
  expect not sitting.press("\r").says("unsaved")
  expect sitting.press("t").says("Common source")

  _ = sitting.press("r")
  for _ in 0..100 {
    sitting.session.advance(1ms)
    _ = sitting.screen()
  }

  expect sitting.screen().left_panel().words().count("leaves 1") == 4
}

test "Enter leaves as many contradictions as the selected row promised" (seed: u64, row: u8) {
  var sitting = Sitting.new(misread_history(seed))
  selected = sitting.press("r{down.repeat(row % 8)}").selected()
  promised = selected.cut_text("leaves ").1?.words().first()
  shown = if promised is some(count) { "Contradictions ({count})" } else { "No suggestions." }
  expect sitting.press("\r").says(shown)
}

test "the sample is mended by two suggestions, and put back byte for byte" {
  var sitting = Sitting.with_file(sample_text())
  first = sitting.press("r\r")
  expect first.says("Contradictions (1)") and first.says("1 unsaved finding")
  expect first.left_panel().words()
    == "Grease pencil cross (Homecoming) Wellington: physical to absent leaves 0 contradictions "
      + "Grease pencil cross (Homecoming) Amsterdam: physical to absent leaves 0 contradictions"

  second = sitting.press("{down}\r")
  expect second.says("Contradictions (0)") and second.says("2 unsaved findings")
  expect second.says("No suggestions.") and sitting.press("\r").words() == second.words()

  expect sitting.press("u").says("in Amsterdam, physical to absent.")
  expect not sitting.press("w").says("unsaved")
  expect io.read_text("list.csv")
    == sample_text().replace("mast,The storm,M,C", "mast,The storm,M,A")

  undone = sitting.press("u")
  expect undone.says("Contradictions (2)") and undone.says("1 unsaved finding")
  expect undone.left_panel().words().count("leaves 1") == 4
  _ = sitting.press("w")
  expect io.read_text("list.csv") == sample_text()
}

test "the third suggestion is saved in a spreadsheet's file, and no other byte changes" {
  start = "\u{feff}flaw;scene;Oslo;Rome\r\n\"Hair; long\";Quay;Physical;Copied\r\n;;;\r\n"
    + "Hair;Quay; p ;c\r\nHair;Quay;Copied;"
  var sitting = Sitting.with_file("{start}Absent")
  expect sitting.press("r{down}{down}").says("Contradictions (2)")
  _ = sitting.press("\rw")
  expect io.read_text("list.csv") == "{start}Copied"
}

test "a correction on the Findings page changes the suggestions" {
  var sitting = Sitting.new(list_of("pc cc"))
  expect sitting.press("r").says("No suggestions.")
  expect sitting.press("f{down}\t{down}3r").says("B: absent to copied")
}
