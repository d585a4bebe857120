// The Family tree page: its branches, the evidence beside them, and the ranks in a narrowed tree.
import ../fixtures { jumbled_list, list_of, sample }
import ../scenes
import ../sheet
import ../sitting { Sitting, down, end, left, right, roomy, up }
import ../study { Study }

test "the tree starts with only its top open" {
  screen = Sitting.new(sample()).screen().text()
  expect screen.contains("├─ ▸ Lost source 1 (5 prints)")
  expect screen.contains("• Paris") and not screen.contains("• London")
}

test "Enter opens a branch, and closes it again" {
  var sitting = Sitting.new(sample())
  expect sitting.press("{down}{down}\r").says("• London")
  expect not sitting.press("\r").says("• London")
}

test "so does Space" {
  var sitting = Sitting.new(sample())
  at_first = sitting.screen().left_panel().rows
  expect at_first == [
    "▾ Common source",
    "├─ • Paris",
    "├─ ▸ Lost source 1 (5 prints)",
    "├─ ▸ Lost source 2 (3 prints)",
    "└─ • Yukon fragment",
  ]
  expect sitting.press("{down}{down} ").left_panel().rows == [
    "▾ Common source",
    "├─ • Paris",
    "├─ ▾ Lost source 1",
    "│  ├─ • London",
    "│  └─ ▸ Rochester (3 prints)",
    "├─ ▸ Lost source 2 (3 prints)",
    "└─ • Yukon fragment",
  ]
  expect sitting.press(" ").left_panel().rows == at_first
}

test "Right and Left step into a branch and out of it" {
  var sitting = Sitting.new(sample())
  expect sitting.press("{down}{down}{right}{right}").selected().contains("London")
  expect sitting.press(left).selected().contains("Lost source 1")
  expect not sitting.press(left).says("• London")
  expect Sitting.new(sample()).press("{up}{left}{left}").selected().contains("Common source")
}

test "a opens every branch, and then closes them" {
  var sitting = Sitting.new(sample())
  expect sitting.press("a").text().contains("│     └─ ▾ Canberra")
  expect sitting.press("{down.repeat(5)}a").selected().contains("▸ Lost source 1")
}

test "a deep row still has room for its name" {
  chain = list_of("pcccccc apccccc aapcccc aaapccc aaaapcc aaaaapc")
  expect Sitting.new(chain, (52, 12)).press("a").says("(6) • G")
}

test "the evidence follows the selection" {
  var sitting = Sitting.new(sample(), roomy)
  expect sitting.screen().says("Hair in the gate")
  expect sitting.press(down.repeat(3)).says("Copied in Amsterdam, Prague and Buenos Aires.")
}

test "a print whose telltale footage is missing is shown with a warning, and ranked second" {
  var sitting = Sitting.new(list_of("pa / pm"))
  evidence = sitting.press("{down}{down}")
  expect evidence.says("B, generation 1 to 2") and evidence.says("It may belong under A.")
  ranking = sitting.press("s")
  expect ranking.says("1. A") and ranking.says("2. B")
}

test "Tab moves to the evidence, which then scrolls" {
  var sitting = Sitting.new(sample(), (120, 8))
  expect not sitting.press(down).says("Missing footage")
  expect sitting.press("\t{end}").says("Missing footage")
}

test "a narrowed tree's evidence has only that scene's flaws and missing footage" {
  var sitting = Sitting.new(sample())
  _ = sitting.narrow_to(2)
  expect sitting.select("London").right_panel().words_after("Flaws from above")
    == "• Water stain (The storm) From Lost source 1, and copied here. "
      + "Flaws that contradict its place ! Speck by the mast (The storm)"
  expect sitting.select("Paris").right_panel().words_after("Missing footage")
    == "• The storm: 5 of 5 flaws can't be checked"
}

test "a narrowed tree shows each print's rank, and selects the nearest" (seed: u64) {
  list = jumbled_list(seed)
  study = Study.new(list)
  scene = Int(seed % 3)
  candidates = scenes.nearest(study, scene)
  screen = Sitting.new(list, roomy).narrow_to(scene)
  rows = screen.left_panel().rows
  for print, name in list.prints {
    badge = match candidates.first_where(candidate => candidate.print == print) {
      some(found) =>
        "#{scenes.rank_of(candidates, found)}{if found.missing > 0 { " part" } else { "" }}"
      none => "missing"
    }

    expect rows.count(row => row.ends_with(" {name} {badge}")) == 1
  }

  if candidates.first() is some(best) {
    expect screen.selected().contains("{list.prints[best.print]} #1")
  }
}

test "a long name doesn't hide a print's rank, or that it has only part of the scene" {
  list = sheet.parse("""
    flaw,scene,Deutsche Kinemathek 16mm copy,BFI National Archive nitrate print
    Hair,Quay,a,m
    Dust,Quay,m,m
    """)
  expect Sitting.new(list).press("s\r").left_panel().rows[1..]
    == ["├─ • Deutsche Kinemathek… #1 part", "└─ • BFI National Archiv… missing"]
}
