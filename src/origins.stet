// Traces each flaw to where it began in the tree, and finds the prints that contradict that.
import ./family { Family, NodeId }
import ./inspection { Finding, Flaw, PrintId }

// A flaw began on `source`, and was printed into the nodes from `first` up to `end`. Those are all
// of a lost source's descendants. A surviving print's earlier copies may have escaped it.
pub data Origin { source: NodeId, first: NodeId, end: NodeId }

pub fn Origin.reaches(self, node: NodeId) -> Bool { @first <= node < @end }

pub data Trace {
  // This is none if no reel in the tree could have passed on the flaw.
  origin: Origin?,
  // Prints that should have the flaw, and on which it's absent.
  lackers: List<PrintId>,
  // Prints that have it copied, and that weren't made from where it began.
  strays: List<PrintId>,
  // Prints on which it's physical, though it began on another.
  rivals: List<PrintId>,
}

pub fn Trace.is_contradiction(self) -> Bool {
  @lackers.size > 0 or @strays.size > 0 or @rivals.size > 0
}

pub fn Trace.misfits(self) -> List<PrintId> { @rivals + @strays + @lackers }

spec fn is_expected(finding: Finding, origin: Origin?, node: Int) -> Bool {
  is_reached = origin is some(known) and known.first <= node < known.end
  match finding {
    :physical => origin is some(known) and known.source == node
    :copied => is_reached
    :absent => not is_reached
    :missing => true
  }
}

pub fn trace_flaw(family: Family, flaw: Flaw) -> Trace {
  require flaw.findings.size == family.places.size

  // Missing footage is never held against a print.
  claim every print in result.lackers { flaw.findings.get(print) is some(:absent) }
  claim every print in result.misfits() { flaw.findings.get(print) is not some(:missing) }

  // A print is named exactly when what it shows isn't what the origin would have left on it.
  claim every print, finding in flaw.findings {
    result.misfits().has(print) == not is_expected(finding, result.origin, family.places[print])
  }

  origin = likeliest_origin(family, flaw)
  Trace {
    origin,
    lackers: flaw.prints_with(:absent).filter(print => reaches(origin, family.places[print])),
    strays: flaw.prints_with(:copied).filter(print => not reaches(origin, family.places[print])),
    rivals: flaw.prints_with(:physical)
      .filter(print => origin?.source != some(family.places[print])),
  }
}

fn reaches(origin: Origin?, node: NodeId) -> Bool { origin is some(known) and known.reaches(node) }

// Chooses the origin that the fewest prints contradict. Among those it takes the one that explains
// the most copies, and then the one that supposes the least about missing footage.
fn likeliest_origin(family: Family, flaw: Flaw) -> Origin? {
  copied = running_counts(family, flaw, :copied)
  absent = running_counts(family, flaw, :absent)
  has_holder = flaw.findings.has(:physical)

  var ranked = List<((Int, Int, Int), Origin)>()
  for origin in possible_origins(family, flaw, has_holder) {
    explained = copied[origin.end] - copied[origin.first]
    lacking = absent[origin.end] - absent[origin.first]
    if has_holder or explained > 0 {
      ranked.push(((lacking - explained, -explained, origin.end - origin.first), origin))
    }
  }

  ranked.min_by(((rank, _)) => rank).map(((_, origin)) => origin)
}

fn possible_origins(family: Family, flaw: Flaw, has_holder: Bool) -> List<Origin> {
  var origins = List<Origin>()
  for source in 0..family.nodes.size {
    end = family.end(source)
    match (family.finding_at(source, flaw), has_holder) {
      (none, false) => origins.push(Origin { source, first: source + 1, end })
      (some(:physical), _) | (some(:missing), false) => {
        for first in family.children(source) + [end] { origins.push(Origin { source, first, end }) }
      }
      else => {}
    }
  }

  origins
}

// For each node, and for the end of the tree, how many nodes before it have this finding.
fn running_counts(family: Family, flaw: Flaw, wanted: Finding) -> List<Int> {
  var counts: List<Int> = [0]
  for node in 0..family.nodes.size {
    counts.push(counts[node] + if family.finding_at(node, flaw) == some(wanted) { 1 } else { 0 })
  }

  counts
}
