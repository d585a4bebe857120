import clock { FakeClock }
import system { FakeDisk }
import ./fixtures { jumbled_list, list_of, misread_history, padded, sample, sample_text, text_of }
import ./inspection { Inspection }
import ./sheet
import ./sitting { Screen, Sitting, down, end, escape, left, right, roomy, up }

with Fs, Disk, FileInfo, FileControl = FakeDisk.new()

test "the tree starts with only its top open" {
  screen = Sitting.new(sample()).screen().text()
  expect screen.contains("├─ ▸ Lost source 1 (5 prints)")
  expect screen.contains("• Paris") and not screen.contains("• London")
}

test "Enter opens a branch, and closes it again" {
  var sitting = Sitting.new(sample())
  expect sitting.press("{down}{down}\r").says("• London")
  expect not sitting.press("\r").says("• London")
}

test "Right and Left step into a branch and out of it" {
  var sitting = Sitting.new(sample())
  expect sitting.press("{down}{down}{right}{right}").selected().contains("London")
  expect sitting.press(left).selected().contains("Lost source 1")
  expect not sitting.press(left).says("• London")
  expect Sitting.new(sample()).press("{up}{left}{left}").selected().contains("Common source")
}

test "a opens every branch, and then closes them" {
  var sitting = Sitting.new(sample())
  expect sitting.press("a").text().contains("│     └─ ▾ Canberra")
  expect sitting.press("{down.repeat(5)}a").selected().contains("▸ Lost source 1")
}

test "the evidence follows the selection" {
  var sitting = Sitting.new(sample(), roomy)
  expect sitting.screen().says("Hair in the gate")
  expect sitting.press(down.repeat(3)).says("Copied in Amsterdam, Prague and Buenos Aires.")
}

test "a print whose telltale footage is missing is shown with a warning, and ranked second" {
  var sitting = Sitting.new(list_of("pa / pm"))
  evidence = sitting.press("{down}{down}")
  expect evidence.says("B, generation 1 to 2") and evidence.says("It may belong under A.")
  ranking = sitting.press("s")
  expect ranking.says("1. A") and ranking.says("2. B")
}

test "Tab moves to the evidence, which then scrolls" {
  var sitting = Sitting.new(sample(), (120, 8))
  expect not sitting.press(down).says("Missing footage")
  expect sitting.press("\t{end}").says("Missing footage")
}

test "c lists the contradictions with their prints, and t goes back" {
  var sitting = Sitting.new(sample(), roomy)
  expect sitting.screen().says("Contradictions (2)")
  screen = sitting.press("c{down}")
  expect screen.says("Grease pencil cross") and screen.text().contains("  Amsterdam and Wellington")
  expect screen.says("It's physical on Amsterdam too")
  expect sitting.press("t{down}").selected().contains("Paris")
}

test "every contradiction is on the screen, above its prints" (seed: u64) {
  list = jumbled_list(seed)
  study = Study.new(list)
  var expected = List<Text>()
  for id in study.contradictions(none) {
    expected.push(list.flaw_label(id))
    expected.push(list.names(contradictions.prints_involved(study, id)))
  }

  screen = Sitting.new(list, roomy).press("c")
  expect screen.says("Contradictions ({expected.size / 2})")
  if expected.is_empty() { expected.push("No flaw contradicts the tree.") }
  expect screen.left_panel().rows == expected
}

test "Enter on a contradiction opens the tree at a print that doesn't fit" {
  expect Sitting.new(sample()).press("c{down}\r").selected().contains("• Amsterdam")
}

test "it says so if nothing contradicts the tree" {
  expect Sitting.new(list_of("pc")).press("c\r").says("No flaw contradicts")
}

test "s lists the scenes, and ranks the prints for the selected one" {
  var sitting = Sitting.new(sample(), roomy)
  expect sitting.press("s").says("1. Paris")
  storm = sitting.press("{down}{down}")
  expect storm.says("1. Amsterdam") and storm.says("Paris and Yukon fragment")
}

test "Enter on a scene narrows the tree, and selects the nearest print" {
  storm = Sitting.new(sample(), roomy).press("s{down}{down}\r")
  expect storm.selected().contains("Amsterdam #1")
  expect storm.says("Narrowed to The storm") and storm.says("Paris missing")
  expect storm.says("Static flash") and not storm.says("Crooked splice")
  expect Sitting.new(sample()).narrow_to(3).says("London #9 part")
}

test "a narrowed tree marks each print's rank, and selects the nearest" (seed: u64) {
  list = jumbled_list(seed)
  study = Study.new(list)
  scene = Int(seed % 3)
  candidates = scenes.nearest(study, scene)
  screen = Sitting.new(list, roomy).narrow_to(scene)
  rows = screen.left_panel().rows
  for print, name in list.prints {
    mark = match candidates.first_where(candidate => candidate.print == print) {
      some(found) =>
        "#{scenes.rank_of(candidates, found)}{if found.missing > 0 { " part" } else { "" }}"
      none => "missing"
    }

    expect rows.count(row => row.ends_with(" {name} {mark}")) == 1
  }

  if candidates.first() is some(best) {
    expect screen.selected().contains("{list.prints[best.print]} #1")
  }
}

test "a long name doesn't hide a print's rank, or that it has only part of the scene" {
  list = sheet.parse("""
    flaw,scene,Deutsche Kinemathek 16mm copy,BFI National Archive nitrate print
    Hair,Quay,a,m
    Dust,Quay,m,m
    """)
  expect Sitting.new(list).press("s\r").left_panel().rows[1..]
    == ["├─ • Deutsche Kinemathek… #1 part", "└─ • BFI National Archiv… missing"]
}

test "the contradictions are narrowed too, until Esc" {
  var sitting = Sitting.new(sample(), roomy)
  narrowed = sitting.press("c{down}s{down}{down}\rc")
  expect narrowed.says("Speck by the mast") and not narrowed.says("Grease pencil")

  _ = sitting.narrow_to(0)
  expect sitting.press("c").says("No flaw in this scene contradicts")

  widened = sitting.press("{escape}c")
  expect widened.says("Grease pencil") and not widened.says("Narrowed")
}

test "a scene that no print has can still be chosen" {
  var sitting = Sitting.new(list_of("mm / pc"))
  expect sitting.press("s").says("No surviving print has this scene.")
  expect sitting.press("\r").says("B missing")
}

test "the help line fits 80 columns" {
  screen = Sitting.new(sample()).press("s\r").text()
  expect screen.contains(
    "↑↓ move  tab other side  enter open/close  a all  escape whole film  q quit"
  )
}

test "a page opens with its list in focus, even if the last one's text had it" {
  (keys, selected) =
    each(("\ts{down}", "The quay"), ("\ts\t\r{down}", "Lost source 1"), ("\tc\tt{down}", "Paris"))
  expect Sitting.new(sample(), roomy).press(keys).selected().contains(selected)
}

test "a deep row still has room for its name" {
  chain = list_of("pcccccc apccccc aapcccc aaapccc aaaapcc aaaaapc")
  expect Sitting.new(chain, (52, 12)).press("a").says("(6) • G")
}

test "no keys or clicks break the screen, at any size" (
  seed: u64,
  size: (u8, u8),
  choices: List<u8>,
) {
  var sitting = Sitting.with_saved(misread_history(seed), (Int(size.0), Int(size.1) / 4))
  _ = sitting.screen()
  for choice in choices {
    events = sitting.session.active_events()
    sitting.session.send_event(events[choice % events.size])
    _ = sitting.screen()
    app = sitting.app
    expect app.branches.rows(app.draft.study.family).has(app.branches.selected)
  }
}

test "f shows each print's finding for the selected flaw, and the keys that change it" {
  var sitting = Sitting.new(sample())
  screen = sitting.press("f{down.repeat(3)}")
  expect screen.says("Paris absent") and screen.says("Rochester physical")
  expect screen.says("1 physical 2 copied 3 absent 4 missing u undo w save")
}

test "1 to 4 set the selected print's finding, which is marked with what the file says" {
  (key, shown) = each(
    ("1", "London physical (file: copied)"),
    ("2", "London copied"),
    ("3", "London absent (file: copied)"),
    ("4", "London missing (file: copied)"),
  )
  var sitting = Sitting.new(sample())
  screen = sitting.press("f\t{down}{key}")
  expect screen.says(shown) and screen.says("Paris copied")
  expect screen.says("* Hair in the gate") == (key != "2")
}

test "the other pages don't take those keys" {
  var sitting = Sitting.new(sample())
  expect not sitting.press("{each("t", "s", "c", "r")}1").says("unsaved")
}

test "every page says how many findings are unsaved" {
  var sitting = Sitting.new(sample())
  expect sitting.press("f4{down}4{each(Page.all).key}").says("2 unsaved findings")
}

test "corrections in a narrowed film move its ranks, and keep its scene and selected print" {
  var sitting = Sitting.new(sample())
  narrowed = sitting.press("s\r")
  expect narrowed.says("Paris #1") and narrowed.says("London #2")

  findings = sitting.press("f")
  expect findings.words().count("(Opening") == 3 and not findings.says("Tramline")

  moved = sitting.press("4t")
  expect moved.says("Narrowed to Opening titles") and moved.says("London #1")
  expect moved.selected().contains("Paris #5 part")

  gone = sitting.press("f{down}4{down}4t")
  expect gone.says("Paris missing") and gone.says("3 unsaved findings")

  restored = sitting.press("f3{up}3{up}2t")
  expect restored.says("Paris #1") and not restored.says("unsaved")
  _ = sitting.press("q")
  expect sitting.session.has_quit()
}

test "narrowed to a later scene, a key corrects that scene's flaw" {
  var sitting = Sitting.new(list_of("pc pa / ca cc"))
  _ = sitting.press("s{down}\rf4")
  expect sitting.app.draft.inspection().flaws == list_of("pc pa / ma cc").flaws
}

test "u takes back each correction in turn, and says which until the next key" {
  var sitting = Sitting.new(list_of("pc ca"))
  _ = sitting.press("f3{down}\t{down}2t")
  expect sitting.press("u").says("Took back f2 (s1) in B, absent to copied.")
  expect sitting.press("u").says("Took back f1 (s1) in A, physical to absent.")
  expect sitting.press("u").says("There's nothing to undo.")
  expect not sitting.press(up).says("undo")
  expect sitting.app.draft.inspection().flaws == list_of("pc ca").flaws
}

test "a long name hides neither a finding nor what the file says" {
  var sitting =
    Sitting.new(sheet.parse("flaw,scene,BFI National Archive nitrate print\nHair,Quay,p"))
  screen = sitting.press("f4")
  expect screen.says("missing (file: physical)") and screen.says("nitrate print")
}

test "w saves and says so, and u goes back past a save" {
  var sitting = Sitting.with_file(sample_text())
  expect sitting.press("w").says("There's nothing to save.")

  saved = sitting.press("f4w")
  expect saved.says("Saved 1 finding to list.csv.")
  expect not saved.says("unsaved") and not saved.says("file:")
  expect io.read_text("list.csv") == sample_text().replace("titles,C", "titles,M")

  undone = sitting.press("u")
  expect undone.says("1 unsaved finding") and undone.says("Paris copied (file: missing)")
  expect sitting.press("t").says("u undo w save 1 unsaved finding")
  _ = sitting.press("w")
  expect io.read_text("list.csv") == sample_text()
}

test "if the file can't be written, w says why, and works once it can" {
  var sitting = Sitting.with_file(sample_text())
  Fs.free_bytes = 0
  refused = sitting.press("f4w")
  expect refused.says("Not saved: can't write list.csv: the disk is full")
  expect refused.says("1 unsaved finding") and io.read_text("list.csv") == sample_text()

  Fs.free_bytes = 1_000_000
  expect sitting.press("w").says("Saved 1 finding")
}

test "w leaves a file that has changed, and q warns each time before it quits" {
  var sitting = Sitting.with_file(sample_text())
  _ = sitting.press("f4")
  theirs = sample_text() + "Tear,Homecoming,A,A,A,A,A,A,A,A,A,P\n"
  io.save("list.csv", theirs)

  refused = sitting.press("w")
  expect refused.says("the file has changed") and refused.says("1 unsaved finding")
  expect sitting.press("q").says("q again")
  expect not sitting.press(down).says("q again")
  expect sitting.press("q").says("q again") and not sitting.session.has_quit()

  _ = sitting.press("q")
  expect sitting.session.has_quit() and io.read_text("list.csv") == theirs
}

test "the key that cancels the warning does nothing else" {
  var sitting = Sitting.with_file(sample_text())
  before = sitting.press("f4").words()
  expect sitting.press("q{each(down, escape, "\r", "w", "u", "1", "t", "Q")}").words() == before
  expect not sitting.session.has_quit()
}

test "r lists the whole film's suggestions, even when it's narrowed" {
  var sitting = Sitting.new(sample())
  expect sitting.press("{each("", "s{down}\r")}r").left_panel().words()
    == "Speck by the mast (The storm) London: copied to absent leaves 1 contradiction "
      + "Speck by the mast (The storm) Prague: copied to absent leaves 1 contradiction "
      + "Grease pencil cross (Homecoming) Wellington: physical to absent leaves 1 contradiction "
      + "Grease pencil cross (Homecoming) Amsterdam: physical to absent leaves 1 contradiction"
}

test "the sample is mended by two suggestions, and put back byte for byte" {
  var sitting = Sitting.with_file(sample_text())
  first = sitting.press("r\r")
  expect first.says("Contradictions (1)") and first.says("1 unsaved finding")
  expect first.left_panel().words()
    == "Grease pencil cross (Homecoming) Wellington: physical to absent leaves 0 contradictions "
      + "Grease pencil cross (Homecoming) Amsterdam: physical to absent leaves 0 contradictions"

  second = sitting.press("{down}\r")
  expect second.says("Contradictions (0)") and second.says("2 unsaved findings")
  expect second.says("No suggestions.") and sitting.press("\r").words() == second.words()

  expect sitting.press("u").says("in Amsterdam, physical to absent.")
  expect not sitting.press("w").says("unsaved")
  expect io.read_text("list.csv")
    == sample_text().replace("mast,The storm,M,C", "mast,The storm,M,A")

  undone = sitting.press("u")
  expect undone.says("Contradictions (2)") and undone.says("1 unsaved finding")
  expect undone.left_panel().words().count("leaves 1") == 4
  _ = sitting.press("w")
  expect io.read_text("list.csv") == sample_text()
}

test "a suggestion names what it would clear, and taking it moves the tree" {
  var sitting = Sitting.with_file("""
    flaw,scene,Oslo,Rome,Lima
    Tramline,Quay,p,c,m
    Hair,Quay,p,c,m
    Splice,Quay,p,c,m
    Stain,Storm,c,a,m
    """)
  expect sitting.press("r").says("Contradictions (3)")
  for keys in ["", down, down] {
    screen = sitting.press(keys)
    expect not screen.says("would add")
    expect screen.right_panel().words_after("It would clear")
      == "• Tramline (Quay) • Hair (Quay) • Splice (Quay)"
  }

  _ = sitting.press("\r")
  family = sitting.app.draft.study.family
  expect family.parent(family.places[1]) == family.places[0]
}

test "a suggestion names what it would add, too" {
  var sitting = Sitting.new(list_of("pca pca pca caa acc"))
  expect sitting.press("r").right_panel().words_after("would have")
    == "1. It would add • f5 (s1) It would clear • f1 (s1) • f2 (s1) • f3 (s1)"
}

test "the third suggestion is saved in a spreadsheet's file, and no other byte changes" {
  start = "\u{feff}flaw;scene;Oslo;Rome\r\n\"Hair; long\";Quay;Physical;Copied\r\n;;;\r\n"
    + "Hair;Quay; p ;c\r\nHair;Quay;Copied;"
  var sitting = Sitting.with_file("{start}Absent")
  expect sitting.press("r{down}{down}").says("Contradictions (2)")
  _ = sitting.press("\rw")
  expect io.read_text("list.csv") == "{start}Copied"
}

test "a correction on the Findings page changes the suggestions" {
  var sitting = Sitting.new(list_of("pc cc"))
  expect sitting.press("r").says("No suggestions.")
  expect sitting.press("f{down}\t{down}3r").says("B: absent to copied")
}

test "it says so if there are contradictions that no one change would lessen" {
  var sitting = Sitting.new(list_of("ppp"))
  expect sitting.press("r").says("No suggestions. No change")
}

test "Enter leaves as many contradictions as the selected row promised" (seed: u64, row: u8) {
  var sitting = Sitting.new(misread_history(seed))
  selected = sitting.press("r{down.repeat(row % 8)}").selected()
  promised = selected.cut_text("leaves ").1?.words().first()
  shown = if promised is some(count) { "Contradictions ({count})" } else { "No suggestions." }
  expect sitting.press("\r").says(shown)
}

test "every page's keys fit 80 columns, when it's narrowed and has corrections" {
  var sitting = Sitting.new(sample())
  page = each(Page.all)
  rows = sitting.press("s{down}{down}\rf3{page.key}").text().lines().map(row => "{row}")
  expect rows[0].contains("r Recheck  f Findings") and rows[22].contains("u undo  w save")
  expect rows[23].starts_with("↑↓ move  tab other side") and rows[23].contains("q quit")
}

test "the page says so if it tried only the likeliest changes, whether or not any helped" {
  (words, shown) = each(("pc pc ca", "leaves 0"), ("ppp", "No suggestions."))
  prints = each(20, 21)
  var sitting = Sitting.new(padded(list_of(words), prints, 3))
  screen = sitting.press("r")
  expect screen.says(shown) and screen.says("only the likeliest") == (prints == 21)
}

// This clock moves on whenever it's read, so each step has time for one batch.
test "a long search shows its progress, and takes keys" with Clock = FakeClock { step: 150 } {
  var sitting = Sitting.new(sample())
  expect sitting.press("r").says("Trying change")
  expect not sitting.press("\r").says("unsaved")
  expect sitting.press("t").says("Common source")

  _ = sitting.press("r")
  for _ in 0..100 {
    sitting.session.advance(1ms)
    _ = sitting.screen()
  }

  expect sitting.screen().left_panel().words().count("leaves 1") == 4
}

test "the Findings page opens on a scene with no flaws" {
  var sitting = Sitting.new(Inspection.new(["A"], ["s1"], []))
  expect sitting.press("s\rf1").says("No flaws are listed.")
}

// The rows of the tree that have the mark, from their names on.
fn marked_rows(screen: Screen) -> List<Text> {
  rows = screen.left_panel().rows.filter(row => row.contains("◆"))
  rows.map(row => "{row.replace("▾", "•").replace("▸", "•").cut_text("• ").1 else row}")
}

test "m marks a print, moves the mark and clears it, and the key is on the screen" {
  var sitting = Sitting.new(sample())
  before = sitting.press(down)
  expect before.says("m marks one to compare") and marked_rows(before).is_empty()

  expect marked_rows(sitting.mark("Yukon")) == ["Yukon fragment ◆"]
  expect marked_rows(sitting.mark("Paris")) == ["Paris ◆"]
  expect sitting.press("m").words() == before.words()
}

test "on a lost or common source, m only says that a surviving print is needed" {
  var sitting = Sitting.new(sample())
  _ = sitting.mark("Paris")
  _ = sitting.select(each("Common source", "Lost source 1"))
  expect sitting.press("m").says("A surviving print is needed")
  expect marked_rows(sitting.screen()) == ["Paris ◆"]
}

test "m works from the right side too, but not on another page or to cancel quitting" {
  (keys, is_marked) =
    each(("\tm", true), ("smt", false), ("cmt", false), ("fmt", false), ("f4tqm", false))
  var sitting = Sitting.new(sample())
  expect marked_rows(sitting.press("{down}{keys}")).size == Int(is_marked)
}

test "the mark follows its print when a correction or an undo moves it" {
  var sitting = Sitting.new(list_of("apc"))
  _ = sitting.press("a")
  _ = sitting.mark("C")
  before = sitting.app.draft.study.family.places[2]
  _ = sitting.press("f2t")
  expect sitting.app.draft.study.family.places[2] != before
    and marked_rows(sitting.screen()) == ["C ◆"]
  expect marked_rows(sitting.press("u")) == ["C ◆"]
}

test "a long name hides neither the mark nor the rank" {
  var sitting = Sitting.new(
    sheet.parse("flaw,scene,Oslo,Deutsche Kinemathek 16mm copy\nHair,Quay,m,a\nDust,Quay,m,m")
  )
  expect marked_rows(sitting.press("s\rm")) == ["Deutsche Kinemath… #1 part ◆"]
}

// What the right side says, if it's comparing.
fn comparison_on(screen: Screen) -> Text? {
  panel = screen.right_panel()
  if panel.title == "Comparison" { panel.words() } else { none }
}

fn compare(edit sitting: Sitting, marked: Str, selected: Str) -> Text? {
  _ = sitting.mark(marked)
  comparison_on(sitting.select(selected))
}

const london_and_canberra = "London is the cleaner. They share 1 flaw. "
  + "Only in London • Speck by the mast (The storm), copied "
  + "Only in Canberra • Torn perforation (The storm), copied • Cinch marks (The storm), physical"

test "two prints are compared in a scene, the same whichever is marked" {
  var sitting = Sitting.new(sample())
  _ = sitting.narrow_to(2)
  expect compare(edit sitting, "London", "Canberra") == london_and_canberra
  expect compare(edit sitting, "Canberra", "London") == london_and_canberra
}

test "the whole film is compared, and the mark stays when it's narrowed" {
  var sitting = Sitting.new(sample())
  _ = sitting.press("a")
  expect compare(edit sitting, "Rochester", "Canberra")
    == "Neither is cleaner. They share 9 flaws. "
      + "Only in Rochester • Punched cue mark (Opening titles), physical "
      + "Only in Canberra • Cinch marks (The storm), physical"

  expect marked_rows(sitting.narrow_to(0)) == ["Rochester #3 ◆"]
  expect comparison_on(sitting.select("Paris"))
    == "Paris is the cleaner. They share 1 flaw. Only in Paris No flaws. Only in Rochester "
      + "• Thumbprint on the title card (Opening titles), copied "
      + "• Punched cue mark (Opening titles), physical"
}

test "the evidence shows unless two prints are compared, and marking is no correction" {
  var sitting = Sitting.new(sample())
  _ = sitting.narrow_to(0)
  expect compare(edit sitting, "Ohio 16mm", "Canberra")
    == "Neither is cleaner. They share 2 flaws. "
      + "Only in Ohio 16mm No flaws. Only in Canberra No flaws."

  expect sitting.select("Lost source 1").says("Lost source 1, generation")
  expect sitting.press("m").says("A surviving print is needed")
  expect marked_rows(sitting.screen()) == ["Ohio 16mm #4 ◆"]

  expect sitting.select("Ohio 16mm").says("Ohio 16mm, generation")
  expect not sitting.press("m").says("◆")
  expect sitting.select("Canberra").says("Canberra, generation")

  expect sitting.press("u").says("There's nothing to undo.")
  _ = sitting.press("q")
  expect sitting.session.has_quit()
}

test "a comparison keeps up with a suggestion that's taken, and with its undoing" {
  var sitting = Sitting.new(sample())
  _ = sitting.narrow_to(2)
  _ = compare(edit sitting, "London", "Canberra")
  corrected = sitting.press("r\rt")
  expect marked_rows(corrected)[0].starts_with("London")
  expect corrected.selected().contains("Canberra")
  expect comparison_on(corrected)
    == london_and_canberra.replace("• Speck by the mast (The storm), copied", "No flaws.")

  undone = sitting.press("u")
  expect comparison_on(undone) == london_and_canberra
  expect marked_rows(undone)[0].starts_with("London")
}

test "two flaws with one name are compared as two" {
  var sitting = Sitting.with_file("""
    flaw,scene,Oslo,Rome,Lima
    Hair,Quay,a,c,c
    Stain,Storm,p,a,a
    Hair,Quay,a,p,a
    Splice,Storm,a,a,p
    """)
  _ = sitting.press("a")
  whole_film = "Oslo is the cleaner. They share no flaws. Only in Oslo • Stain (Storm), physical "
    + "Only in Rome • Hair (Quay), copied • Hair (Quay), physical"
  expect compare(edit sitting, "Oslo", "Rome") == whole_film

  _ = sitting.narrow_to(1)
  expect comparison_on(sitting.select("Rome"))
    == "Rome is the cleaner. They share no flaws. "
      + "Only in Oslo • Stain (Storm), physical Only in Rome No flaws."

  expect comparison_on(sitting.press(escape)) == whole_film
}

test "a print that has lost the scene isn't called cleaner than one that has it" {
  var sitting = Sitting.new(sample())
  _ = sitting.narrow_to(2)
  expect compare(edit sitting, "Paris", "Canberra")
    == "Neither is cleaner in the footage that both have. They share no flaws. "
      + "! 5 flaws can't be compared, since Paris is missing that footage. "
      + "Only in Paris No flaws in the footage that both have. "
      + "Only in Canberra No flaws in the footage that both have."
}

test "a marked print is still compared when its branch is closed" {
  var sitting = Sitting.new(sample())
  _ = sitting.press("a")
  open = compare(edit sitting, "London", "Paris")
  closed = sitting.press("a")
  expect marked_rows(closed).is_empty() and open is not none and comparison_on(closed) == open
}

test "a long comparison scrolls to its end, and the next starts at its top" {
  var sitting = Sitting.new(list_of("{"caa ".repeat(30)}acc"))
  _ = sitting.press("a")
  _ = compare(edit sitting, "A", "B")
  expect not sitting.screen().says("f31") and sitting.press("\t{end}").says("f31")
  expect sitting.press("\t{down}").says("C is the cleaner.")
}

// One restorer presses m where the other presses a key that does nothing.
test "marking changes nothing but the mark and the right side of the tree" (
  seed: u64,
  choices: List<u8>,
) {
  list = jumbled_list(seed)
  var marking = Sitting.with_file(text_of(list)), plain = Sitting.with_file(text_of(list))
  keys = [
    "m",
    "m",
    down,
    down,
    up,
    "a",
    "\r",
    "t",
    "t",
    "s",
    "c",
    "r",
    "f",
    "1",
    "3",
    "4",
    "u",
    escape,
  ]
  for choice in choices {
    key = keys[choice % keys.size]
    screen = marking.press(key)
    expected = plain.press(if key == "m" { "x" } else { key })
    expect screen.left_panel().words().replace(" ◆", "") == expected.left_panel().words()
    expect marking.app.page is :tree or screen.words() == expected.words()
    expect marking.app.draft.inspection().flaws == plain.app.draft.inspection().flaws
    expect marking.app.draft.unsaved == plain.app.draft.unsaved
  }

  expect io.read_text("list.csv") == text_of(list)
}
