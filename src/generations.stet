// How many copyings lie between the top of the tree and each node.
//
// The tree puts a print as high as its flaws allow, so one with missing footage may really belong
// lower down. Taking its depth at face value would count that footage as clean, so a generation is
// a range, and has warnings that say why. A host is a node that another may belong under.
//
// In generations/, rules says what the results have to be, warnings searches for what missing
// footage may hide, and ranges works out how much later that would make each node.
part generations/rules, generations/warnings, generations/ranges, proofs/generations

import ./family { Family, NodeId }
import ./inspection { Finding, Flaw, FlawId, PrintId, is_damage_of, lacks_copied_flaw_of }
import ./origins { Origin, Trace, are_traces_of, is_trace_of }
import ./spreads { Spread }
import ./trees { Node, accounts_for, contradicts, explains, fits, is_above, is_child, seen_at }

pub data Generation {
  least: Size,
  most: Size,
  // Its hosts, which it may belong under, since the footage that would tell is missing.
  maybe_under: List<NodeId>,
  // A flaw that it may have had from a lost source, if that would put it later than those do.
  maybe_had: FlawId?,
} where least <= most

pub fn Generation.label(self) -> Text {
  if @least == @most { "generation {@least}" } else { "generation {@least} to {@most}" }
}

fn Generation.has_warning(self) -> Bool { @maybe_under.size > 0 or @maybe_had is not none }

// Returns the generation of each node. The top's begins at 0.
pub fn count_generations(family: Family, traces: [Trace]) -> List<Generation> {
  proved require are_traces_of(family, traces)
  claim are_generations_of(family, result)

  // **No print is said to belong under one whose copied flaws it demonstrably lacks.**
  claim every node, generation in result {
    every host in generation.maybe_under { may_be_under(family, node, host) }
  }

  passed = passed_flaws_by_source(family, traces)
  damage = family.inspection.physical_flaws_by_print()
  var generations = List<Generation>()
  for node in 0..family.nodes.size {
    invariant generations.size == node

    maybe_under = hosts_of(family, traces, damage, passed, node)
    generations.push(range_for(family, passed, generations, node, maybe_under))
  }

  generations
}

// For a node that has a range and no warning of its own, the nearest above it that has one.
pub fn range_source(family: Family, generations: [Generation], node: NodeId) -> NodeId? {
  require node < family.nodes.size
  proved require are_generations_of(family, generations)
  claim (result is not none)
    == (generations[node].least < generations[node].most and not generations[node].has_warning())
  claim if result is some(source) {
    is_above(family.nodes, source, node)
      and generations[source].has_warning()
      and every between in source + 1..node {
        not (is_above(family.nodes, between, node) and generations[between].has_warning())
      }
  }

  generation = generations[node]
  if generation.least == generation.most or generation.has_warning() { return none }
  proof range_begins_at_a_warning(family, generations, node)
  family.ancestors[node].last_where(above => generations[above].has_warning())
}
