// The likely family tree of an inspection's prints, and how to get around in it.
import ./grouping { Node }
import ./inspection { Flaw, Finding, Inspection, PrintId }

// A position in a Family's `nodes`. The top of the tree is 0.
pub type NodeId = Size

pub type Family {
  pub readonly inspection: Inspection,
  pub readonly nodes: List<Node>,
  // For each node, those above it, from the top down.
  pub readonly ancestors: List<List<NodeId>>,
  // The node of each print.
  pub readonly places: List<NodeId>,
}
  // **No print is placed below one whose copied flaws it demonstrably lacks.**
  claim grouping.respects_copied_flaws(@inspection.flaws, @nodes)
  // **Every surviving print is in the tree exactly once.**
  claim @places.size == @inspection.prints.size
  claim every print, node in @places { node < @nodes.size and @nodes[node].print == some(print) }
  claim every at, node in @nodes {
    if node.print is some(print) { print < @places.size and @places[print] == at }
  }

pub fn Family.new(take inspection: Inspection) -> Family {
  nodes = grouping.likely_tree(inspection)
  places: List<NodeId> = List.filled_by(inspection.prints.size, print => { place_of(nodes, print) })

  Family { inspection, nodes, ancestors: ancestors_in(nodes), places }
}

fn place_of(nodes: [Node], print: PrintId) -> NodeId {
  proved require grouping.times_placed(nodes, print) == 1
  claim never panics
  claim result < nodes.size
    and every at, node in nodes { (node.print == some(print)) == (at == result) }

  nodes.find_where(node => node.print == some(print)) else never
}

fn ancestors_in(nodes: [Node]) -> List<List<NodeId>> {
  var ancestors = List<List<NodeId>>(), path = List<NodeId>()
  for node in 0..nodes.size {
    path.retain(above => node <= above + nodes[above].descendants)
    ancestors.push(path)
    path.push(node)
  }

  ancestors
}

// The first node after this one's descendants.
pub fn Family.end(self, node: NodeId) -> NodeId { node + 1 + @nodes[node].descendants }

pub fn Family.parent(self, node: NodeId) -> NodeId? { @ancestors[node].last() }

pub fn Family.children(self, node: NodeId) -> List<NodeId> {
  var children = List<NodeId>(), child = node + 1
  while child < @end(node) {
    children.push(child)
    child = @end(child)
  }

  children
}

// The surviving prints at this node and below it.
pub fn Family.prints_in(self, branch: NodeId) -> List<PrintId> {
  @prints_among(branch, @end(branch))
}

pub fn Family.prints_among(self, first: NodeId, end: NodeId) -> List<PrintId> {
  @nodes[first..end].filter_map(node => node.print)
}

// Returns none for a lost source, which nobody has seen.
pub fn Family.finding_at(self, node: NodeId, flaw: Flaw) -> Finding? {
  flaw.findings[try @nodes[node].print]
}

// Lost sources are numbered down the screen.
pub fn Family.name(self, node: NodeId) -> Text {
  if @nodes[node].print is some(print) { return @inspection.prints[print] }
  if node == 0 { return "Common source" }
  "Lost source {@nodes[1..node + 1].count(each => each.print is none)}"
}
