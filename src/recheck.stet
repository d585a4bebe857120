// Looks for the changes to one finding that would leave fewer contradictions.
//
// One finding can rearrange the whole tree, so each change is tried by studying the list afresh.
// That's slow, so the search goes in steps, between which the screen takes keys.
import cores
import tasks
import ./inspection { Change, Finding, FlawId, Inspection }
import ./study { Study }
import ./suspects { Spot }

// Up to this size every change is tried, however long that takes.
const max_small_prints = 20
const max_small_flaws = 250

// A larger list's suggestions are due within 15 seconds.
const max_suspects = 100
const time_limit = 12s

// A step ends with the first batch that finishes after this long.
const step_time = 200ms

// `left` has the flaws that would be contradictions after the change.
pub data Suggestion { change: Change, left: List<FlawId> }

fn Suggestion.order(self) -> (Size, Size, Size, Int) {
  (@left.size, @change.flaw, @change.print, Int(@change.to))
}

pub type Recheck {
  pub readonly study: Frozen<Study>,
  // Whether no change that's left out of `changes` could be a suggestion.
  pub readonly is_thorough: Bool,
  pub readonly changes: List<Change>,
  // How many of those have been tried.
  pub readonly tried: Size = 0,
  // The best is first.
  pub readonly suggestions: List<Suggestion> = [],
  time_left: Duration = forever,
}
  claim every found in @suggestions { found.left.size < @study.contradictions(none).size }
  // **Each suggestion would leave what it says, and none that was tried is left out.** The prover
  // can't follow the tasks that a larger list's tries run in.
  claim if @is_thorough {
    every found in @suggestions {
      found.left == contradictions_after(@study.value, found.change) and @changes.has(found.change)
    }
  }
  claim if @is_thorough {
    every at in 0..@tried {
      @changes.get(at) is some(change)
        and (contradictions_after(@study.value, change).size >= @study.contradictions(none).size
          or any found in @suggestions { found.change == change })
    }
  }
  claim if @is_thorough { @time_left == forever }

// It turns one of physical, copied and absent into another.
spec fn is_allowed(inspection: Inspection, change: Change) -> Bool {
  inspection.flaws.get(change.flaw)?.findings.get(change.print) is some(now)
    and now is :physical | :copied | :absent
    and change.to is :physical | :copied | :absent
    and change.to != now
}

pub fn Recheck.new(take study: Frozen<Study>) -> Recheck {
  claim result.study == study
  claim every change in result.changes { is_allowed(study.family.inspection, change) }
  claim if study.family.inspection.prints.size <= 20
      and study.family.inspection.flaws.size <= 250
      and study.contradictions(none).size > 0 {
    result.is_thorough and every change: Change {
      result.changes.has(change) == is_allowed(study.family.inspection, change)
    }
  }

  if study.contradictions(none).is_empty() {
    return Recheck { study, is_thorough: true, changes: [] }
  }

  inspection = study.family.inspection
  if inspection.prints.size <= max_small_prints and inspection.flaws.size <= max_small_flaws {
    return Recheck {
      study,
      is_thorough: true,
      changes: changes_to(inspection, all_spots(inspection)),
    }
  }

  began = Clock.monotonic()
  changes = changes_to(inspection, suspects.likeliest(study).first_items(max_suspects))
  Recheck {
    study,
    is_thorough: false,
    changes,
    time_left: time_limit - (Clock.monotonic() - began),
  }
}

fn all_spots(inspection: Inspection) -> List<Spot> {
  claim every spot: Spot {
    result.has(spot) == (spot.flaw < inspection.flaws.size and spot.print < inspection.prints.size)
  }

  var spots = List<Spot>()
  for flaw in 0..inspection.flaws.size {
    for print in 0..inspection.prints.size { spots.push(Spot { flaw, print }) }
  }

  spots
}

fn changes_to(inspection: Inspection, spots: [Spot]) -> List<Change> {
  claim every change: Change {
    result.has(change)
      == (spots.has(Spot { flaw: change.flaw, print: change.print })
        and is_allowed(inspection, change))
  }

  var changes = List<Change>()
  for spot in spots {
    (one, other) = alternatives(inspection.flaws[spot.flaw].findings[spot.print]) else continue
    changes.push(Change { flaw: spot.flaw, print: spot.print, to: one })
    changes.push(Change { flaw: spot.flaw, print: spot.print, to: other })
  }

  changes
}

table alternatives(finding: Finding) -> (Finding, Finding)? {
  :physical => (:copied, :absent)
  :copied   => (:physical, :absent)
  :absent   => (:physical, :copied)
  :missing  => none
}

pub fn Recheck.is_done(self) -> Bool {
  claim if @is_thorough { result == (@tried == @changes.size) }

  @tried == @changes.size or @time_left <= 0s
}

pub fn Recheck.step(edit self) {
  claim @study == old @study and @changes == old @changes and @is_thorough == old @is_thorough

  began = Clock.monotonic()
  while not @is_done() and Clock.monotonic() - began < step_time { @try_batch() }
  @suggestions.sort_by(suggestion => suggestion.order())
}

fn Recheck.try_batch(edit self) {
  study = @study
  outcomes = if @is_thorough {
    // These are so quick that with one each, the cores would mostly be waiting for the next batch.
    batch = @changes[@tried..].first_items(8 * cores.count())
    cores.map(batch, change => try_change(study.value, change))
  } else {
    @try_in_time_left()
  }

  now = study.contradictions(none).size
  @suggestions.append(outcomes.filter(outcome => outcome.left.size < now))
  @tried += outcomes.size
}

// On a very deep tree one try can outlast the time limit, so those still running then are dropped.
fn Recheck.try_in_time_left(edit self) -> List<Suggestion> {
  proved require not @is_thorough

  (study, began) = (@study, Clock.monotonic())
  batch = @changes[@tried..].first_items(cores.count())
  outcomes = tasks.limit_waits(@time_left, () => tasks.map(batch, change => {
    cores.compute(() => try_change(study.value, change))
  }))

  @time_left = if outcomes.has(none) { 0s } else { @time_left - (Clock.monotonic() - began) }
  outcomes.filter_map(outcome => outcome)
}

fn try_change(study: Study, change: Change) -> Suggestion {
  claim result.change == change and result.left == contradictions_after(study, change)

  Suggestion { change, left: contradictions_after(study, change) }
}

pub fn contradictions_after(study: Study, change: Change) -> List<FlawId> {
  Study.new(study.family.inspection.after(change)).contradictions(none)
}
