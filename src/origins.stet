// Traces each flaw to where it began in the tree, and finds the prints that contradict that.
part proofs/origins

import ./family { Family, NodeId }
import ./inspection { Finding, Flaw, PrintId }
import ./trees { Node, accounts_for, contradicts, fits, is_accident, seen_at }

// A flaw began on `source`, and was printed into the nodes from `first` up to `end`. Those are all
// of a lost source's descendants. A surviving print's earlier copies may have escaped it.
pub data Origin { source: NodeId, first: NodeId, end: NodeId }

pub fn Origin.reaches(self, node: NodeId) -> Bool { @first <= node < @end }

pub data Trace {
  // This is none if no reel in the tree could have passed on the flaw.
  origin: Origin?,
  // Prints that should have the flaw, and on which it's absent.
  lackers: List<PrintId>,
  // Prints that have it copied, and that weren't made from where it began.
  strays: List<PrintId>,
  // Prints on which it's physical, though it began on another.
  rivals: List<PrintId>,
}

pub fn Trace.is_contradiction(self) -> Bool {
  @lackers.size > 0 or @strays.size > 0 or @rivals.size > 0
}

pub fn Trace.misfits(self) -> List<PrintId> { @rivals + @strays + @lackers }

spec fn is_expected(finding: Finding, origin: Origin?, node: Int) -> Bool {
  is_reached = origin is some(known) and known.first <= node < known.end
  match finding {
    :physical => origin is some(known) and known.source == node
    :copied => is_reached
    :absent => not is_reached
    :missing => true
  }
}

// A flaw begins on a print where it's physical. If there's none, it begins where nobody can look.
spec fn may_begin(nodes: [Node], findings: [Finding], source: Int, first: Int) -> Bool {
  is_accident(nodes, source, first)
    and seen_at(nodes, findings, source)
      == if findings.has(:physical) { :physical } else { :missing }
}

spec fn is_possible(nodes: [Node], findings: [Finding], origin: Origin) -> Bool {
  may_begin(nodes, findings, origin.source, origin.first)
    and origin.end == origin.source + 1 + nodes[origin.source].descendants
}

// An origin also has to account for at least one print that shows the flaw.
spec fn is_contender(nodes: [Node], findings: [Finding], origin: Origin) -> Bool {
  is_possible(nodes, findings, origin)
    and (findings.has(:physical)
      or any node in origin.first..origin.end { seen_at(nodes, findings, node) is :copied })
}

spec fn misfit_count(nodes: [Node], findings: [Finding], origin: Origin, end: Int) -> Int {
  range_list(0, end).count(node => not fits(nodes, findings, origin.source, origin.first, node))
}

// No contender is contradicted by fewer prints, and there's no origin only if there's no contender.
spec fn is_best(nodes: [Node], findings: [Finding], chosen: Origin?) -> Bool {
  (if chosen is some(origin) { is_contender(nodes, findings, origin) }) and every other: Origin {
    if is_contender(nodes, findings, other) {
      chosen is some(origin)
        and misfit_count(nodes, findings, origin, nodes.size)
          <= misfit_count(nodes, findings, other, nodes.size)
    }
  }
}

// The trace calls the flaw a contradiction exactly when it is one, and names each misfit once.
pub spec fn is_trace_of(family: Family, findings: [Finding], traced: Trace) -> Bool {
  misfits = traced.rivals + traced.strays + traced.lackers
  findings.size == family.places.size
    and (misfits.size > 0) == contradicts(family.nodes, findings)
    and (if traced.origin is some(origin) { is_contender(family.nodes, findings, origin) })
    and every print: PrintId {
      misfits.count_of(print) == Int(
        print < findings.size
          and not is_expected(findings[print], traced.origin, family.places[print])
      )
    }
}

pub spec fn are_traces_of(family: Family, traces: [Trace]) -> Bool {
  flaws = family.inspection.flaws
  traces.size == flaws.size
    and every id, traced in traces { is_trace_of(family, flaws[id].findings, traced) }
}

pub fn trace_flaw(family: Family, flaw: Flaw) -> Trace {
  require flaw.findings.size == family.places.size

  // Missing footage is never held against a print.
  claim every print in result.lackers { flaw.findings.get(print) is some(:absent) }
  claim every print in result.misfits() { flaw.findings.get(print) is not some(:missing) }

  // A print is named exactly when what it shows isn't what the origin would have left on it.
  claim every print, finding in flaw.findings {
    result.misfits().has(print) == not is_expected(finding, result.origin, family.places[print])
  }

  claim is_best(family.nodes, flaw.findings, result.origin)
  claim is_trace_of(family, flaw.findings, result)

  origin = likeliest_origin(family, flaw)
  proof best_fits_if_any_does(family, flaw.findings, origin)
  Trace {
    origin,
    lackers: flaw.prints_with(:absent).filter(print => reaches(origin, family.places[print])),
    strays: flaw.prints_with(:copied).filter(print => not reaches(origin, family.places[print])),
    rivals: flaw.prints_with(:physical)
      .filter(print => origin?.source != some(family.places[print])),
  }
}

fn reaches(origin: Origin?, node: NodeId) -> Bool { origin is some(known) and known.reaches(node) }

// Chooses the origin that the fewest prints contradict. Among those it takes the one that explains
// the most copies, and then the one that supposes the least about missing footage.
fn likeliest_origin(family: Family, flaw: Flaw) -> Origin? {
  claim is_best(family.nodes, flaw.findings, result)

  copied = running_counts(family, flaw, :copied)
  absent = running_counts(family, flaw, :absent)
  has_holder = flaw.findings.has(:physical)

  var ranked = List<((Int, Int, Int), Origin)>()
  origins = possible_origins(family, flaw, has_holder)
  for at, origin in origins {
    invariant every entry in ranked {
      is_contender(family.nodes, flaw.findings, entry.1)
        and misfit_count(family.nodes, flaw.findings, entry.1, family.nodes.size)
          == entry.0.0 + unexplained(family.nodes, flaw.findings)
    }

    invariant every done in origins[..at] {
      if is_contender(family.nodes, flaw.findings, done) {
        any entry in ranked { entry.1 == done }
      }
    }

    proof misfits_add_up(family.nodes, flaw.findings, origin, family.nodes.size)
    proof count_grows(family.nodes, flaw.findings, :copied, origin.first, origin.end)
    explained = copied[origin.end] - copied[origin.first]
    lacking = absent[origin.end] - absent[origin.first]
    if has_holder or explained > 0 {
      ranked.push(((lacking - explained, -explained, origin.end - origin.first), origin))
    }
  }

  ranked.min_by(((rank, _)) => rank).map(((_, origin)) => origin)
}

fn possible_origins(family: Family, flaw: Flaw, has_holder: Bool) -> List<Origin> {
  proved require has_holder == flaw.findings.has(:physical)
  claim every origin: Origin {
    result.has(origin) == is_possible(family.nodes, flaw.findings, origin)
  }

  var origins = List<Origin>()
  for source in 0..family.nodes.size {
    invariant every origin: Origin {
      origins.has(origin)
        == (origin.source < source and is_possible(family.nodes, flaw.findings, origin))
    }

    end = family.end(source)
    match (family.finding_at(source, flaw), has_holder) {
      (none, false) => origins.push(Origin { source, first: source + 1, end })
      (some(:physical), _) | (some(:missing), false) => {
        firsts = family.children(source) + [end]
        spec before = origins
        for at, first in firsts {
          invariant every origin: Origin {
            origins.has(origin)
              == (before.has(origin)
                or (origin.source == source
                  and origin.end == end
                  and firsts[..at].has(origin.first)))
          }

          origins.push(Origin { source, first, end })
        }
      }
      else => {}
    }
  }

  origins
}

// For each node, and for the end of the tree, how many nodes before it have this finding.
fn running_counts(family: Family, flaw: Flaw, wanted: Finding) -> List<Int> {
  proved require wanted is not :missing
  claim result.size == family.nodes.size + 1
  claim every end, count in result {
    count == count_before(family.nodes, flaw.findings, wanted, end)
  }

  var counts: List<Int> = [0]
  for node in 0..family.nodes.size {
    counts.push(counts[node] + if family.finding_at(node, flaw) == some(wanted) { 1 } else { 0 })
  }

  counts
}
