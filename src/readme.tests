// Follows README.md's example, to see that it runs as shown.
import ./fixtures { sample }
import ./sitting { Screen, Sitting, down, escape, roomy }

const readme: [u8] = embed "../README.md"

fn has_picture_of_tree(screen: Screen) -> Bool {
  picture = screen.left_panel().rows.map(row => "    {row}\n").join("")
  readme.contains("\n\n{picture}\n")
}

test "README.md's example finds the print nearest the original for a scene" {
  var sitting = Sitting.new(sample(), roomy)
  expect has_picture_of_tree(sitting.screen())
  expect has_picture_of_tree(sitting.press("{down}{down} "))

  ranking = sitting.press("s{down}{down}").right_panel()
  expect ranking.rows[0] == "The storm"
  expect ranking.rows[2..4] == ["1. Amsterdam", "generation 2 to 3, 1 copied flaw"]

  narrowed = sitting.press("\r")
  expect has_picture_of_tree(narrowed) and narrowed.selected().contains("Amsterdam #1")

  expect not sitting.press(escape).says("Narrowed")
  _ = sitting.press("q")
  expect sitting.session.has_quit()
}
