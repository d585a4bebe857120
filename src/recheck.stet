// Looks for the changes to one finding that would leave fewer contradictions.
//
// One finding can rearrange the whole tree, so each change is tried by studying the list afresh.
// That's slow, so the search goes in steps, between which the screen takes keys.
import cores
import tasks
import ./inspection { Change, Finding, FlawId, Inspection }
import ./study { Study }

// A step ends with the first batch that finishes after this long.
const step_time = 200ms

const changes_per_core = 8

// `left` has the flaws that would be contradictions after the change.
pub data Suggestion { change: Change, left: List<FlawId> }

fn Suggestion.order(self) -> (Size, Size, Size, Int) {
  (@left.size, @change.flaw, @change.print, Int(@change.to))
}

pub type Recheck {
  pub readonly study: Frozen<Study>,
  pub readonly changes: List<Change>,
  // How many of those have been tried.
  pub readonly tried: Size = 0,
  // The best is first.
  pub readonly suggestions: List<Suggestion> = [],
}

pub fn Recheck.new(take study: Frozen<Study>) -> Recheck {
  inspection = study.family.inspection
  var changes = List<Change>()
  if study.contradictions(none).size > 0 {
    for flaw in 0..inspection.flaws.size {
      for print in 0..inspection.prints.size { changes.append(changes_to(inspection, flaw, print)) }
    }
  }

  Recheck { study, changes }
}

// Whether footage is missing isn't something that's misread.
fn changes_to(inspection: Inspection, flaw: FlawId, print: Size) -> List<Change> {
  now = inspection.flaws[flaw].findings[print]
  if now is :missing { return [] }
  Finding.all.filter(to => to != now and to is not :missing).map(to => Change { flaw, print, to })
}

pub fn Recheck.is_done(self) -> Bool { @tried == @changes.size }

pub fn Recheck.step(edit self) {
  began = Clock.monotonic()
  while not @is_done() and Clock.monotonic() - began < step_time {
    batch = @changes[@tried..].first_items(cores.count() * changes_per_core)
    study = @study
    found = cores.map(batch, change => suggest(study.value, change))
    @tried += batch.size
    @suggestions.append(found.filter_map(suggestion => suggestion))
  }

  @suggestions.sort_by(suggestion => suggestion.order())
}

fn suggest(study: Study, change: Change) -> Suggestion? {
  left = Study.new(study.family.inspection.after(change)).contradictions(none)
  if left.size < study.contradictions(none).size { Suggestion { change, left } } else { none }
}
