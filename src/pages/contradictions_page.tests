// The Contradictions page.
import ../contradictions
import ../fixtures { jumbled_list, list_of, sample }
import ../sitting { Sitting, down, escape, roomy }
import ../study { Study }

test "c lists the contradictions with their prints, and t goes back" {
  var sitting = Sitting.new(sample(), roomy)
  expect sitting.screen().says("Contradictions (2)")
  screen = sitting.press("c{down}")
  expect screen.says("Grease pencil cross") and screen.text().contains("  Amsterdam and Wellington")
  expect screen.says("It's physical on Amsterdam too")
  expect sitting.press("t{down}").selected().contains("Paris")
}

test "every contradiction is on the screen, above its prints" (seed: u64) {
  list = jumbled_list(seed)
  study = Study.new(list)
  var expected = List<Text>()
  for id in study.contradictions(none) {
    expected.push(list.flaw_label(id))
    expected.push(list.names(contradictions.prints_involved(study, id)))
  }

  screen = Sitting.new(list, roomy).press("c")
  expect screen.says("Contradictions ({expected.size / 2})")
  if expected.is_empty() { expected.push("No flaw contradicts the tree.") }
  expect screen.left_panel().rows == expected
}

test "Enter on a contradiction opens the tree at a print that doesn't fit" {
  expect Sitting.new(sample()).press("c{down}\r").selected().contains("• Amsterdam")
}

test "it says so if nothing contradicts the tree" {
  expect Sitting.new(list_of("pc")).press("c\r").says("No flaw contradicts")
}

test "the contradictions are narrowed too, until Esc" {
  var sitting = Sitting.new(sample(), roomy)
  narrowed = sitting.press("c{down}s{down}{down}\rc")
  expect narrowed.says("Speck by the mast") and not narrowed.says("Grease pencil")

  _ = sitting.narrow_to(0)
  expect sitting.press("c").says("No flaw in this scene contradicts")

  widened = sitting.press("{escape}c")
  expect widened.says("Grease pencil") and not widened.says("Narrowed")
}
