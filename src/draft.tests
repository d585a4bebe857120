import io
import random
import system { FakeDisk }
import ./fixtures { draft_of, list_of, opened, sample_text }
import ./sheet

with Fs, Disk, FileInfo, FileControl = FakeDisk.new()

fn findings(draft: Draft) -> List<List<Finding>> {
  draft.inspection().flaws.map(flaw => flaw.findings)
}

test "a correction changes the tree at once, and undoing it changes it back" {
  var draft = draft_of(list_of("pc pc ca"))
  expect draft.study.contradictions(none) == [0, 1]

  draft.correct(Change { flaw: 2, print: 1, to: :copied })
  expect draft.study.contradictions(none) == [] and draft.unsaved == 1
  expect draft.saved_findings(2) == [:copied, :absent]

  expect draft.undo() == Change { flaw: 2, print: 1, to: :absent }
  expect draft.study.contradictions(none) == [0, 1] and draft.unsaved == 0
  expect draft.undo() is none
}

test "setting a finding to what it already is leaves nothing to undo" {
  var draft = draft_of(list_of("pc"))
  draft.correct(Change { flaw: 0, print: 1, to: :copied })
  expect draft.unsaved == 0 and draft.undo() is none
}

test "a finding is unsaved once however often it's corrected, and not when it's set back" {
  var draft = draft_of(list_of("pc"))
  for to in [Finding.absent, Finding.missing] { draft.correct(Change { flaw: 0, print: 1, to }) }
  expect draft.unsaved == 1

  draft.correct(Change { flaw: 0, print: 1, to: :copied })
  expect draft.unsaved == 0
  expect draft.undo()?.to == :missing
  expect findings(draft) == [[:physical, :missing]] and draft.unsaved == 1
}

test "with nothing unsaved, the file isn't written" {
  var draft = opened(sample_text())
  for to in [Finding.absent, Finding.copied] { draft.correct(Change { flaw: 0, print: 0, to }) }
  before = Fs.changes_tried
  expect draft.save() == 0 and Fs.changes_tried == before
}

// The sample has one capital letter for each finding, and no commas in its names.
fn sample_with(cells: Map<(Size, Size), Finding>) -> Text {
  var rows = sample_text().lines().map(line => line.split(',').map(cell => "{cell}"))
  for (flaw, print), finding in cells {
    rows[flaw + 1][print + 2] = finding.name[..1].upper_ascii()
  }

  rows.map(row => "{row.join(",")}\n").join("")
}

test "after any corrections, undos and saves, all is as if the corrected file were opened" (
  seed: u64,
) {
  var rng = random.new(seed), draft = opened(sample_text())
  var cells = Map<(Size, Size), Finding>(), on_disk = sample_text()
  var versions: List<Map<(Size, Size), Finding>> = [cells]
  for _ in 0..12 {
    match rng.below(4) {
      0 => {
        expect (draft.undo() is none) == (versions.size == 1)
        versions.truncate(max(versions.size - 1, 1))
        cells = versions[versions.size - 1]
      }
      1 => {
        _ = draft.save()
        on_disk = sample_with(cells)
      }
      else => {
        (flaw, print, to) =
          (Size(rng.between(7, 11)), Size(rng.below(3)), Finding.all[rng.below(4)])
        draft.correct(Change { flaw, print, to })
        before = sample_with(cells)
        cells[(flaw, print)] = to
        if sample_with(cells) != before { versions.push(cells) }
      }
    }

    text = sample_with(cells)
    expect io.read_text("list.csv") == on_disk
    expect draft.unsaved == List.filled_by(text.size, at => Int(text[at] != on_disk[at])).sum()

    reopened = Study.new(sheet.parse(text))
    expect draft.study.family.inspection.flaws == reopened.family.inspection.flaws
    expect draft.study.family.nodes == reopened.family.nodes
    expect draft.study.traces == reopened.traces and draft.study.generations == reopened.generations
  }
}
