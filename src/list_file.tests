import file_details
import system { FakeDisk }
import tasks
import ./inspection { Change }

const original = "flaw,scene,Oslo,Rome\nHair,Quay,p,COPIED\n"
const corrected = "flaw,scene,Oslo,Rome\nHair,Quay,p,Absent\n"

with Fs, Disk, FileInfo, FileControl = FakeDisk.new()

fn opened() -> ListFile {
  io.save("list.csv", original)
  ListFile.new("list.csv", original)
}

fn correction() -> Inspection {
  sheet.parse(original).after(Change { flaw: 0, print: 1, to: :absent })
}

test "a finding that's saved and then set back is spelled as it was at first" {
  var file = opened()
  file.save(correction())
  expect io.read_text("list.csv") == corrected
  file.save(sheet.parse(original))
  expect io.read_text("list.csv") == original
}

test "what another program wrote is never overwritten, however often the save is tried" {
  var file = opened()
  theirs = each(original + "Dust,Quay,a,a\n", original.replace("Oslo", "Lima"), corrected, "")
  io.save("list.csv", theirs)
  for _ in 0..2 {
    expect file.save(correction()) fails io.Error { reason: :changed, .. }
    expect io.read_text("list.csv") == theirs
  }
}

test "a file that was removed isn't made again" {
  var file = opened()
  io.remove("list.csv")
  expect file.save(correction()) fails io.Error { reason: :changed, .. }
  expect not io.exists("list.csv")
}

test "a file that's read-only is left as it is" {
  var file = opened()
  file_details.chmod("list.csv", 0o444)
  expect file.save(correction()) fails io.Error { reason: :denied, .. }
  expect io.read_text("list.csv") == original
}

fn tries_to_save(edit file: ListFile, inspection: Inspection) -> Bool {
  file.save(inspection) catch _ { return false }
  true
}

test "whichever step of a save fails, the file stays as it was, and the next save works" {
  var file = opened()
  Fs.failing_changes = [each(0..20)]
  is_saved = tries_to_save(edit file, correction())
  expect io.read_text("list.csv") == if is_saved { corrected } else { original }

  Fs.failing_changes = []
  file.save(correction())
  expect io.read_text("list.csv") == corrected
}

test "a power cut during a save never leaves half a file" {
  var file = opened()
  Disk.power_loss_after = each(0..12)
  is_saved = tries_to_save(edit file, correction())
  Disk.restart(each(0..10))
  left = io.read_text("list.csv")
  expect left == corrected or (left == original and not is_saved)
}

test "of two restorers who save at the same time, one is told that the file has changed" {
  file = opened()
  texts: List<Text> = [corrected, original.replace(",p,", ",m,")]
  lists = texts.map(text => sheet.parse(text))
  saved = simulate(only: [], () => tasks.map(lists, list => {
    var own = copy file
    tries_to_save(edit own, list)
  }))

  expect saved[0] != saved[1]
  expect io.read_text("list.csv") == texts[if saved[0] { 0 } else { 1 }]
}
