// A tree as a list of nodes, and the terms in which claims speak of one.
import ./inspection { Flaw, PrintId, lacks_copied_flaw_of }

// A surviving print, or a lost source if `print` is none. A tree is a list of these, in which each
// is followed at once by its descendants. A surviving print's copies come in the order in which
// they were made, as far as its physical flaws tell.
pub data Node { print: PrintId?, descendants: Size }

pub spec fn is_above(nodes: [Node], upper: Int, lower: Int) -> Bool {
  0 <= upper < nodes.size and upper < lower <= upper + nodes[upper].descendants
}

pub spec fn is_child(nodes: [Node], parent: Int, child: Int) -> Bool {
  is_above(nodes, parent, child)
    and every between in parent + 1..child { not is_above(nodes, between, child) }
}

// The first node is above all the others, and no branch runs past the end of one that it begins in.
pub spec fn is_one_tree(nodes: [Node]) -> Bool {
  nodes.size > 0 and nodes[0].descendants == nodes.size - 1 and is_nested(nodes)
}

pub spec fn is_nested(nodes: [Node]) -> Bool {
  every upper in 0..nodes.size {
    upper + nodes[upper].descendants < nodes.size and every lower in upper + 1..nodes.size {
      if lower <= upper + nodes[upper].descendants {
        lower + nodes[lower].descendants <= upper + nodes[upper].descendants
      }
    }
  }
}

// No print is below one whose copied flaws it lacks.
pub spec fn respects_copied_flaws(flaws: [Flaw], nodes: [Node]) -> Bool {
  every above in 0..nodes.size {
    above + nodes[above].descendants < nodes.size and every below in above + 1..nodes.size {
      if below <= above + nodes[above].descendants
          and nodes[above].print is some(upper)
          and nodes[below].print is some(lower) {
        not lacks_copied_flaw_of(flaws, lower, upper)
      }
    }
  }
}

pub spec fn times_placed(nodes: [Node], print: Int) -> Int {
  nodes.count(node => node.print is some(each) and each == print)
}
