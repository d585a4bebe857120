// Which prints show a flaw and which lack it, in a form that's quick to compare with another's.
import bitset { BitSet }
import ./inspection { Finding, PrintId }

// The bearers show the flaw in either form, and the lackers have it absent. A print that's missing
// the footage is neither.
pub type Spread { pub readonly bearers: BitSet, pub readonly lackers: BitSet }

// Two flaws that are seen together clash if each is also seen without the other, and agree if
// neither is. No tree explains both of two that clash.
pub type Relation = clashing | agreeing | neither

pub fn Spread.new(findings: [Finding]) -> Spread {
  claim every print: PrintId {
    result.bearers.has(print) == (findings.get(print) is some(:physical | :copied))
      and result.lackers.has(print) == (findings.get(print) is some(:absent))
  }

  var bearers = BitSet.new(), lackers = BitSet.new()
  for print, finding in findings {
    if finding.is_present() { bearers.add(print) }
    if finding is :absent { lackers.add(print) }
  }

  Spread { bearers, lackers }
}

// The spread if a print that's missing the footage had the flaw there.
pub fn Spread.with_bearer(self, print: PrintId) -> Spread {
  var bearers = copy @bearers
  bearers.add(print)
  Spread { bearers, lackers: @lackers }
}

pub fn Spread.relation_to(self, other: Spread) -> Relation {
  if not @bearers.has_any(other.bearers) { return :neither }
  match (@bearers.has_any(other.lackers), other.bearers.has_any(@lackers)) {
    (true, true) => :clashing
    (false, false) => :agreeing
    else => :neither
  }
}

// A clash needs a print with both flaws, and one with each but not the other. These are the prints
// that are the only one of their kind, so that the clash rests on them alone.
pub fn Spread.lone_witnesses(self, other: Spread) -> List<PrintId> {
  only_shared(@bearers, other.bearers)
    + only_shared(@bearers, other.lackers)
    + only_shared(@lackers, other.bearers)
}

// The print that's in both sets, if there's exactly one.
pub fn only_shared(one: BitSet, other: BitSet) -> List<PrintId> {
  if one.count_shared(other) != 1 { return [] }
  var shared = copy one
  shared.retain_all(other)
  shared.list()
}
