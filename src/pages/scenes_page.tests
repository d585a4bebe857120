// The Scenes page, and narrowing to a scene from there.
import ../fixtures { list_of, sample }
import ../sitting { Sitting, down, roomy }

test "s lists the scenes, and ranks the prints for the selected one" {
  var sitting = Sitting.new(sample(), roomy)
  expect sitting.press("s").says("1. Paris")
  storm = sitting.press("{down}{down}")
  expect storm.says("1. Amsterdam") and storm.says("Paris and Yukon fragment")
}

test "Enter on a scene narrows the tree, and selects the nearest print" {
  storm = Sitting.new(sample(), roomy).press("s{down}{down}\r")
  expect storm.selected().contains("Amsterdam #1")
  expect storm.says("Narrowed to The storm") and storm.says("Paris missing")
  expect storm.says("Static flash") and not storm.says("Crooked splice")
  expect Sitting.new(sample()).narrow_to(3).says("London #9 part")
}

test "a scene that no print has can still be chosen" {
  var sitting = Sitting.new(list_of("mm / pc"))
  expect sitting.press("s").says("No surviving print has this scene.")
  expect sitting.press("\r").says("B missing")
}
