// Guesses which findings are behind the contradictions, for a list that's too large to try them
// all. A poor guess only wastes a try.
import bitset { BitSet }
import ./inspection { Flaw, FlawId, PrintId }
import ./spreads { Spread, only_shared }
import ./study { Study }

pub data Spot { flaw: FlawId, print: PrintId }

// A flaw's findings, in a form that's quick to compare with another's.
data Profile { spread: Spread, holders: List<PrintId>, copied: BitSet, barred: BitSet }

fn Profile.new(flaw: Flaw) -> Profile {
  Profile {
    spread: Spread.new(flaw.findings),
    holders: flaw.prints_with(:physical),
    copied: BitSet.of(flaw.prints_with(:copied)),
    barred: flaw.barred_prints(),
  }
}

// Two flaws that no tree explains together. Changing either one's finding on any one of `prints`
// could settle that.
data Conflict { other: FlawId, prints: List<PrintId> }

// The findings that have any blame, with the most blamed first.
//
// Each contradiction shares out one unit of blame among the prints that don't fit it, and another
// among its conflicts. So a finding that could settle all the conflicts of many comes first.
pub fn likeliest(study: Study) -> List<Spot> {
  profiles = study.family.inspection.flaws.map(flaw => Profile.new(flaw))
  var blame = Map<Spot, F64>()
  for flaw in study.contradictions(none) {
    misfits = study.traces[flaw].misfits()
    for print in misfits + profiles[flaw].holders {
      blame.get_or_insert(Spot { flaw, print }, 0.0) += 1.0 / F64(misfits.size)
    }

    conflicts = conflicts_of(profiles[flaw], profiles)
    for conflict in conflicts {
      for print in conflict.prints {
        for blamed in [flaw, conflict.other] {
          blame.get_or_insert(Spot { flaw: blamed, print }, 0.0) += 1.0 / F64(conflicts.size)
        }
      }
    }
  }

  blame.entry_list().sorted_by(entry => -entry.value).map(entry => entry.key)
}

fn conflicts_of(own: Profile, profiles: [Profile]) -> List<Conflict> {
  var conflicts = List<Conflict>()
  for other, theirs in profiles {
    if own.spread.relation_to(theirs.spread) is :clashing {
      conflicts.push(Conflict { other, prints: own.spread.lone_witnesses(theirs.spread) })
    }

    // The other flaw bars a copy of this one from being below the print on which it's physical.
    for holder in own.holders {
      if theirs.copied.has(holder) and own.copied.has_any(theirs.barred) {
        prints: List<PrintId> = [holder] + only_shared(own.copied, theirs.barred)
        conflicts.push(Conflict { other, prints })
      }
    }
  }

  conflicts
}
