// The likely family tree of an inspection's prints, and how to get around in it.
import unicode
import ./grouping
import ./histories { has_history }
import ./inspection { Flaw, Finding, Inspection, PrintId, lacks_copied_flaw_of }
import ./trees {
  Node, contradicts, ends_in_prints, is_above, is_child, is_one_tree, respects_copied_flaws,
  times_placed,
}

// A position in a Family's `nodes`. The top of the tree is 0.
pub type NodeId = Size

pub type Family {
  pub readonly inspection: Inspection,
  pub readonly nodes: List<Node>,
  // For each node, those above it, from the top down.
  pub readonly ancestors: List<List<NodeId>>,
  // The node of each print.
  pub readonly places: List<NodeId>,
}
  claim is_one_tree(@nodes) and ends_in_prints(@nodes)
  claim @ancestors.size == @nodes.size
    and every node, line in @ancestors { is_line_to(@nodes, line, node) }
  // **No print is placed below one whose copied flaws it demonstrably lacks.**
  claim respects_copied_flaws(@inspection.flaws, @nodes)
  claim every node, line in @ancestors {
    every above in line {
      if @nodes[node].print is some(lower) and @nodes.get(above)?.print is some(upper) {
        not lacks_copied_flaw_of(@inspection.flaws, lower, upper)
      }
    }
  }
  // **If one history of copying could explain the whole list, no flaw contradicts the tree.**
  claim if has_history(@inspection.flaws) {
    every flaw in @inspection.flaws { not contradicts(@nodes, flaw.findings) }
  }
  // **Every surviving print is in the tree exactly once.**
  claim @places.size == @inspection.prints.size
  claim every print, node in @places { node < @nodes.size and @nodes[node].print == some(print) }
  claim every at, node in @nodes {
    if node.print is some(print) { print < @places.size and @places[print] == at }
  }

// The line has just the nodes that are above this one, from the top down.
pub spec fn is_line_to(nodes: [Node], line: [NodeId], node: Int) -> Bool {
  (every above: NodeId { line.has(above) == is_above(nodes, above, node) })
    and every later in 0..line.size {
      every earlier in 0..later { line[earlier] < line[later] }
    }
}

pub fn Family.new(take inspection: Inspection) -> Family {
  nodes = grouping.likely_tree(inspection)
  places: List<NodeId> = List.filled_by(inspection.prints.size, print => { place_of(nodes, print) })

  Family { inspection, nodes, ancestors: ancestors_in(nodes), places }
}

fn place_of(nodes: [Node], print: PrintId) -> NodeId {
  proved require times_placed(nodes, print) == 1
  claim never panics
  claim result < nodes.size
    and every at, node in nodes { (node.print == some(print)) == (at == result) }

  nodes.find_where(node => node.print == some(print)) else never
}

fn ancestors_in(nodes: [Node]) -> List<List<NodeId>> {
  claim result.size == nodes.size and every node, line in result { is_line_to(nodes, line, node) }

  var ancestors = List<List<NodeId>>(), path = List<NodeId>()
  for node in 0..nodes.size {
    invariant every above in path { above < node }
    invariant every above in 0..node {
      if is_above(nodes, above, node) { path.has(above) }
    }

    invariant every later in 0..path.size {
      every earlier in 0..later { path[earlier] < path[later] }
    }

    path.retain(above => node <= above + nodes[above].descendants)
    ancestors.push(path)
    path.push(node)
  }

  ancestors
}

// The first node after this one's descendants.
pub fn Family.end(self, node: NodeId) -> NodeId { node + 1 + @nodes[node].descendants }

// Whether the node is `branch` or is below it.
pub fn Family.holds(self, branch: NodeId, node: NodeId) -> Bool { branch <= node < @end(branch) }

pub fn Family.parent(self, node: NodeId) -> NodeId? {
  claim (result is none) == (node == 0)
  claim if result is some(parent) { is_child(@nodes, parent, node) }

  @ancestors[node].last()
}

pub fn Family.children(self, node: NodeId) -> List<NodeId> {
  claim every child: NodeId { result.has(child) == is_child(@nodes, node, child) }

  var children = List<NodeId>(), child = node + 1
  while child < @end(node) {
    invariant node < child
      and every between in node + 1..child { not is_above(@nodes, between, child) }
    invariant every each: NodeId {
      children.has(each) == (each < child and is_child(@nodes, node, each))
    }

    children.push(child)
    child = @end(child)
  }

  children
}

// The surviving prints at this node and below it.
pub fn Family.prints_in(self, branch: NodeId) -> List<PrintId> {
  claim every print: PrintId {
    result.has(print)
      == (print < @places.size
        and (@places[print] == branch or is_above(@nodes, branch, @places[print])))
  }

  @prints_among(branch, @end(branch))
}

pub fn Family.prints_among(self, first: NodeId, end: NodeId) -> List<PrintId> {
  @nodes[first..end].filter_map(node => node.print)
}

// Finds a node of another tree of the same prints. A lost source is only known by its prints, so it
// becomes the lowest one that's above them all, or else the top.
pub fn Family.counterpart(self, other: Family, node: NodeId) -> NodeId {
  if other.nodes[node].print is some(print) { return @places[print] }

  places = other.prints_in(node).map(print => @places[print]).sorted()
  @ancestors[places[0]].last_where(above => {
    @nodes[above].print is none and @holds(above, places[places.size - 1])
  }) else 0
}

// Returns none for a lost source, which nobody has seen.
pub fn Family.finding_at(self, node: NodeId, flaw: Flaw) -> Finding? {
  flaw.findings[try @nodes[node].print]
}

// Lost sources are numbered down the screen.
pub fn Family.name(self, node: NodeId) -> Text {
  if @nodes[node].print is some(print) { return @inspection.prints[print] }
  if node == 0 { return "Common source" }
  "Lost source {@nodes[1..node + 1].count(each => each.print is none)}"
}

// Whether some tree could give this name to a lost source, ignoring case.
pub fn is_supposed_source_name(name: Str) -> Bool {
  key = unicode.name_key(name)
  number = key.strip_prefix("lost source ") else return key == "common source"
  number.bytes.all(byte => byte.is_digit())
}
