// The list as the restorer has corrected it so far, and how it differs from the file.
import ./inspection { Change, Finding, FlawId, Inspection }
import ./list_file { ListFile }
import ./recheck { Recheck, contradictions_after }
import ./study { Study }

// The screen copies its state for every key, so whatever is large is Frozen.
pub type Draft {
  pub readonly study: Frozen<Study>,
  // This is none until it's asked for, and again after each correction.
  pub readonly recheck: Frozen<Recheck>? = none,
  // How many findings differ from the file.
  pub readonly unsaved: Size,
  pub readonly file: ListFile,
  // The list that the file holds.
  saved: Frozen<Study>,
  // The change that would take back each correction, with the latest last.
  reversals: List<Change>,
}
  // **What's shown is what a fresh study of the corrected findings gives.**
  claim @study.value == Study.new(@study.family.inspection)
  claim if @recheck is some(recheck) { recheck.study == @study }

pub fn Draft.new(take file: ListFile, take inspection: Inspection) -> Draft {
  study = Frozen.of(Study.new(inspection))
  Draft { study, unsaved: 0, file, saved: study, reversals: [] }
}

pub fn Draft.inspection(self) -> read Inspection { @study.family.inspection }

// What the file says of this flaw on each print.
pub fn Draft.saved_findings(self, flaw: FlawId) -> [Finding] {
  @saved.family.inspection.flaws[flaw].findings
}

// Setting a finding to what it already is isn't a correction.
pub fn Draft.correct(edit self, change: Change) {
  // **A correction makes just that change, and leaves the contradictions that Recheck found for
  // it.**
  claim if (old @study).family.inspection.finding_under(change) != change.to {
    @study.contradictions(none) == contradictions_after((old @study).value, change)
      and @study.family.inspection == (old @study).family.inspection.after(change)
  }

  before = @inspection().finding_under(change)
  if before == change.to { return }

  @reversals.push(Change { ..change, to: before })
  @apply(change)
}

pub fn Draft.can_undo(self) -> Bool { not @reversals.is_empty() }

// Takes back the latest correction, and returns the change that did so.
pub fn Draft.undo(edit self) -> Change? {
  reversal = try @reversals.pop()
  @apply(reversal)
  reversal
}

// Returns how many findings it saved. The corrections can still be undone afterward.
pub fn Draft.save(edit self) -> Size {
  claim if old @unsaved == 0 { ListFile.save never called }
  claim if fails { @unsaved == old @unsaved and @saved == old @saved }
  claim @study == old @study and @reversals == old @reversals

  count = @unsaved
  if count == 0 { return 0 }

  @file.save(@study.family.inspection)
  (@saved, @unsaved) = (@study, 0)
  count
}

// Begins the search for suggestions, or takes it a step further.
pub fn Draft.advance_recheck(edit self) {
  var recheck = if @recheck is some(begun) { copy begun.value } else { Recheck.new(@study) }
  recheck.step()
  @recheck = Frozen.of(recheck)
}

fn Draft.apply(edit self, change: Change) {
  study = Study.new(@inspection().after(change))
  @unsaved = differences(study.family.inspection, @saved.family.inspection)
  (@study, @recheck) = (Frozen.of(study), none)
}

fn differences(one: Inspection, other: Inspection) -> Size {
  var count: Size = 0
  for id, flaw in one.flaws {
    for print, finding in flaw.findings {
      if finding != other.flaws[id].findings[print] { count += 1 }
    }
  }

  count
}
