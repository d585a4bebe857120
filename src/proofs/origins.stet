// Why the running counts find the origin that the fewest prints contradict.
part of origins

spec fn count_before(nodes: [Node], findings: [Finding], wanted: Finding, end: Int) -> Int {
  range_list(0, end).count(node => seen_at(nodes, findings, node) == wanted)
}

// How many prints contradict an origin that reaches none.
spec fn unexplained(nodes: [Node], findings: [Finding]) -> Int {
  count_before(nodes, findings, :copied, nodes.size)
    + count_before(nodes, findings, :physical, nodes.size)
    - Int(findings.has(:physical))
}

proof fn count_grows(nodes: [Node], findings: [Finding], wanted: Finding, first: Int, end: Int) {
  require 0 <= first <= end
  claim count_before(nodes, findings, wanted, end) >= count_before(nodes, findings, wanted, first)
  claim (count_before(nodes, findings, wanted, end) > count_before(nodes, findings, wanted, first))
    == any node in first..end { seen_at(nodes, findings, node) == wanted }

  if first < end { count_grows(nodes, findings, wanted, first, end - 1) }
}

proof fn misfits_add_up(nodes: [Node], findings: [Finding], origin: Origin, end: Int) {
  require is_possible(nodes, findings, origin), end >= 0

  spec from = min(origin.first, end)
  spec to = min(origin.end, end)
  claim misfit_count(nodes, findings, origin, end)
    == count_before(nodes, findings, :copied, end)
      - (count_before(nodes, findings, :copied, to) - count_before(nodes, findings, :copied, from))
      + (count_before(nodes, findings, :absent, to) - count_before(nodes, findings, :absent, from))
      + count_before(nodes, findings, :physical, end)
      - Int(findings.has(:physical) and origin.source < end)

  if end > 0 { misfits_add_up(nodes, findings, origin, end - 1) }
}

proof fn best_fits_if_any_does(family: Family, findings: [Finding], chosen: Origin?) {
  require findings.size == family.places.size, is_best(family.nodes, findings, chosen)

  spec nodes = family.nodes
  spec all_fit = every print, finding in findings {
    is_expected(finding, chosen, family.places[print])
  }

  claim all_fit == not contradicts(nodes, findings)

  prove every source in 0..nodes.size {
    every first in 0..nodes.size + 1 {
      if (findings.has(:physical) or findings.has(:copied))
          and accounts_for(nodes, findings, source, first) {
        chosen is some(origin) and accounts_for(nodes, findings, origin.source, origin.first)
      }
    }
  } by {
    best_is_no_worse(family, findings, chosen, Origin {
      source,
      first,
      end: source + 1 + nodes[source].descendants,
    })
  }
}

proof fn best_is_no_worse(family: Family, findings: [Finding], chosen: Origin?, other: Origin) {
  spec nodes = family.nodes

  require findings.size == family.places.size, is_best(nodes, findings, chosen)
  require findings.has(:physical) or findings.has(:copied)
  require accounts_for(nodes, findings, other.source, other.first)
  require other.end == other.source + 1 + nodes[other.source].descendants

  claim chosen is some(origin) and accounts_for(nodes, findings, origin.source, origin.first)

  prove every print, finding in findings {
    seen_at(nodes, findings, family.places[print]) == finding
      and fits(nodes, findings, other.source, other.first, family.places[print])
  }

  prove fits(nodes, findings, other.source, other.first, other.source)
  prove is_contender(nodes, findings, other)
  prove misfit_count(nodes, findings, other, nodes.size) == 0
}
