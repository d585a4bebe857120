// What all the pages share: the focus, the lines of keys, undoing, saving and quitting. Each page's
// own tests are in pages/.
import system { FakeDisk }
import ./fixtures { list_of, misread_history, sample, sample_text }
import ./sitting { Sitting, down, escape, roomy, up }

with Fs, Disk, FileInfo, FileControl = FakeDisk.new()

test "a page opens with its list in focus, even if the last one's text had it" {
  (keys, selected) =
    each(("\ts{down}", "The quay"), ("\ts\t\r{down}", "Lost source 1"), ("\tc\tt{down}", "Paris"))
  expect Sitting.new(sample(), roomy).press(keys).selected().contains(selected)
}

test "the help line fits 80 columns" {
  screen = Sitting.new(sample()).press("s\r").text()
  expect screen.contains(
    "↑↓ move  tab other side  enter open/close  a all  escape whole film  q quit"
  )
}

test "every page's keys fit 80 columns, when it's narrowed and has corrections" {
  var sitting = Sitting.new(sample())
  page = each(Page.all)
  rows = sitting.press("s{down}{down}\rf3{page.key}").text().lines().map(row => "{row}")
  expect rows[0].contains("r Recheck  f Findings") and rows[22].contains("u undo  w save")
  expect rows[23].starts_with("↑↓ move  tab other side") and rows[23].contains("q quit")
}

test "every page says how many findings are unsaved" {
  var sitting = Sitting.new(sample())
  expect sitting.press("f4{down}4{each(Page.all).key}").says("2 unsaved findings")
}

test "u takes back each correction in turn, and says which until the next key" {
  var sitting = Sitting.new(list_of("pc ca"))
  _ = sitting.press("f3{down}\t{down}2t")
  expect sitting.press("u").says("Took back f2 (s1) in B, absent to copied.")
  expect sitting.press("u").says("Took back f1 (s1) in A, physical to absent.")
  expect sitting.press("u").says("There's nothing to undo.")
  expect not sitting.press(up).says("undo")
  expect sitting.app.draft.inspection().flaws == list_of("pc ca").flaws
}

test "w saves and says so, and u goes back past a save" {
  var sitting = Sitting.with_file(sample_text())
  expect sitting.press("w").says("There's nothing to save.")

  saved = sitting.press("f4w")
  expect saved.says("Saved 1 finding to list.csv.")
  expect not saved.says("unsaved") and not saved.says("file:")
  expect io.read_text("list.csv") == sample_text().replace("titles,C", "titles,M")

  undone = sitting.press("u")
  expect undone.says("1 unsaved finding") and undone.says("Paris copied (file: missing)")
  expect sitting.press("t").says("u undo w save 1 unsaved finding")
  _ = sitting.press("w")
  expect io.read_text("list.csv") == sample_text()
}

test "if the file can't be written, w says why, and works once it can" {
  var sitting = Sitting.with_file(sample_text())
  Fs.free_bytes = 0
  refused = sitting.press("f4w")
  expect refused.says("Not saved: can't write list.csv: the disk is full")
  expect refused.says("1 unsaved finding") and io.read_text("list.csv") == sample_text()

  Fs.free_bytes = 1_000_000
  expect sitting.press("w").says("Saved 1 finding")
}

test "w leaves a file that has changed, and q warns each time before it quits" {
  var sitting = Sitting.with_file(sample_text())
  _ = sitting.press("f4")
  theirs = sample_text() + "Tear,Homecoming,A,A,A,A,A,A,A,A,A,P\n"
  io.save("list.csv", theirs)

  refused = sitting.press("w")
  expect refused.says("the file has changed") and refused.says("1 unsaved finding")
  expect sitting.press("q").says("q again")
  expect not sitting.press(down).says("q again")
  expect sitting.press("q").says("q again") and not sitting.session.has_quit()

  _ = sitting.press("q")
  expect sitting.session.has_quit() and io.read_text("list.csv") == theirs
}

test "the key that cancels the warning does nothing else" {
  var sitting = Sitting.with_file(sample_text())
  before = sitting.press("f4").words()
  expect sitting.press("q{each(down, escape, "\r", "w", "u", "1", "t", "Q")}").words() == before
  expect not sitting.session.has_quit()
}

test "no keys or clicks break the screen, at any size" (
  seed: u64,
  size: (u8, u8),
  choices: List<u8>,
) {
  var sitting = Sitting.with_saved(misread_history(seed), (Int(size.0), Int(size.1) / 4))
  _ = sitting.screen()
  for choice in choices {
    events = sitting.session.active_events()
    sitting.session.send_event(events[choice % events.size])
    _ = sitting.screen()
    app = sitting.app
    expect app.branches.rows(app.draft.study.family).has(app.branches.selected)
  }
}
