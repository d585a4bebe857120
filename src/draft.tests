import ./fixtures { list_of }

fn findings(draft: Draft) -> List<List<Finding>> {
  draft.inspection().flaws.map(flaw => flaw.findings)
}

test "a correction changes the tree at once, and undoing it changes it back" {
  var draft = Draft.new(list_of("pc pc ca"))
  expect draft.study.contradictions(none) == [0, 1]

  draft.correct(Change { flaw: 2, print: 1, to: :copied })
  expect draft.study.contradictions(none) == [] and draft.unsaved == 1
  expect draft.saved_findings(2) == [:copied, :absent]

  expect draft.undo() == Change { flaw: 2, print: 1, to: :absent }
  expect draft.study.contradictions(none) == [0, 1] and draft.unsaved == 0
  expect draft.undo() is none
}

test "setting a finding to what it already is leaves nothing to undo" {
  var draft = Draft.new(list_of("pc"))
  draft.correct(Change { flaw: 0, print: 1, to: :copied })
  expect draft.unsaved == 0 and draft.undo() is none
}

test "a finding is unsaved once however often it's corrected, and not when it's set back" {
  var draft = Draft.new(list_of("pc"))
  for to in [Finding.absent, Finding.missing] { draft.correct(Change { flaw: 0, print: 1, to }) }
  expect draft.unsaved == 1

  draft.correct(Change { flaw: 0, print: 1, to: :copied })
  expect draft.unsaved == 0
  expect draft.undo()?.to == :missing
  expect findings(draft) == [[:physical, :missing]] and draft.unsaved == 1
}
