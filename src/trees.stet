// A tree as a list of nodes, and the terms in which claims speak of one.
import ./inspection { Finding, Flaw, PrintId, lacks_copied_flaw_of }

// A surviving print, or a lost source if `print` is none. A tree is a list of these, in which each
// is followed at once by its descendants. A surviving print's copies come in the order in which
// they were made, as far as its physical flaws tell.
pub data Node { print: PrintId?, descendants: Size }

pub spec fn is_above(nodes: [Node], upper: Int, lower: Int) -> Bool {
  0 <= upper < nodes.size and upper < lower <= upper + nodes[upper].descendants
}

pub spec fn is_child(nodes: [Node], parent: Int, child: Int) -> Bool {
  is_above(nodes, parent, child)
    and every between in parent + 1..child { not is_above(nodes, between, child) }
}

// The first node is above all the others, and no branch runs past the end of one that it begins in.
pub spec fn is_one_tree(nodes: [Node]) -> Bool {
  nodes.size > 0 and nodes[0].descendants == nodes.size - 1 and is_nested(nodes)
}

pub spec fn is_nested(nodes: [Node]) -> Bool {
  every upper in 0..nodes.size {
    upper + nodes[upper].descendants < nodes.size and every lower in upper + 1..nodes.size {
      if lower <= upper + nodes[upper].descendants {
        lower + nodes[lower].descendants <= upper + nodes[upper].descendants
      }
    }
  }
}

// A lost source is only known from its copies.
pub spec fn ends_in_prints(nodes: [Node]) -> Bool {
  every node in nodes { node.descendants > 0 or node.print is not none }
}

// No print is below one whose copied flaws it lacks.
pub spec fn respects_copied_flaws(flaws: [Flaw], nodes: [Node]) -> Bool {
  every above in 0..nodes.size {
    above + nodes[above].descendants < nodes.size and every below in above + 1..nodes.size {
      if below <= above + nodes[above].descendants
          and nodes[above].print is some(upper)
          and nodes[below].print is some(lower) {
        not lacks_copied_flaw_of(flaws, lower, upper)
      }
    }
  }
}

pub spec fn times_placed(nodes: [Node], print: Int) -> Int {
  nodes.count(node => node.print is some(each) and each == print)
}

// An accident damages `source` before its copy `first` is made, or after all of its copies if
// `first` is the end of its branch. A lost source is only ever damaged before its first copy.
pub spec fn is_accident(nodes: [Node], source: Int, first: Int) -> Bool {
  0 <= source < nodes.size
    and if nodes[source].print is none {
      first == source + 1
    } else {
      is_child(nodes, source, first) or first == source + 1 + nodes[source].descendants
    }
}

// What that accident leaves on a node.
pub spec fn left_by(nodes: [Node], source: Int, first: Int, node: Int) -> Finding {
  if node == source { return :physical }
  if node >= first and is_above(nodes, source, node) { :copied } else { :absent }
}

// A lost source is like a print with all of its footage missing.
pub spec fn seen_at(nodes: [Node], findings: [Finding], node: Int) -> Finding {
  print = nodes.get(node)?.print else return :missing
  findings.get(print) else :missing
}

pub spec fn fits(nodes: [Node], findings: [Finding], source: Int, first: Int, node: Int) -> Bool {
  seen = seen_at(nodes, findings, node)
  seen is :missing or seen == left_by(nodes, source, first, node)
}

pub spec fn accounts_for(nodes: [Node], findings: [Finding], source: Int, first: Int) -> Bool {
  is_accident(nodes, source, first)
    and every node in 0..nodes.size { fits(nodes, findings, source, first, node) }
}

// One accident, somewhere in the tree, would have left every print as it was found.
pub spec fn explains(nodes: [Node], findings: [Finding]) -> Bool {
  opaque
  any source in 0..nodes.size {
    any first in 0..nodes.size + 1 { accounts_for(nodes, findings, source, first) }
  }
}

// Some print shows the flaw, and no accident in the tree explains it.
pub spec fn contradicts(nodes: [Node], findings: [Finding]) -> Bool {
  opaque
  (findings.has(:physical) or findings.has(:copied)) and not explains(nodes, findings)
}
