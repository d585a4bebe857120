// Which branches of the tree are open, and which node is selected.
import ./family { Family, NodeId }
import ./trees { is_above }

// The selected node is never inside a closed branch.
pub type Branches { open: Set<NodeId>, pub readonly selected: NodeId }

pub fn Branches.new() -> Branches { Branches { open: Set.of([0]), selected: 0 } }

pub fn Branches.is_closed(self, family: Family, node: NodeId) -> Bool {
  family.nodes[node].descendants > 0 and not @open.has(node)
}

spec fn Branches.is_on_show(self, family: Family, node: Int) -> Bool {
  every above in 0..family.nodes.size {
    if is_above(family.nodes, above, node) { @open.has(above) }
  }
}

// The nodes on show, from the top of the screen down.
pub fn Branches.rows(self, family: Family) -> List<NodeId> {
  // A node has one row if all the branches that it's inside are open, and otherwise has none.
  claim every node in 0..family.nodes.size { result.has(node) == @is_on_show(family, node) }
  claim every later in 0..result.size {
    every earlier in 0..later { result[earlier] < result[later] }
  }

  var rows = List<NodeId>(), node: NodeId = 0
  while node < family.nodes.size {
    invariant @is_on_show(family, node) and every row in rows { row < node }
    invariant every done in 0..node { rows.has(done) == @is_on_show(family, done) }

    rows.push(node)
    node = if @is_closed(family, node) { family.end(node) } else { node + 1 }
  }

  rows
}

// Opens whatever branches the node is inside.
pub fn Branches.select(edit self, family: Family, node: NodeId) {
  @open.extend(family.ancestors[node])
  @selected = node
}

// Moves to the tree that a correction gave. What was open, on show or selected stays so.
pub fn Branches.carry_over(edit self, before: Family, after: Family) {
  var open = Set.of(@open.keys().map(node => after.counterpart(before, node)))
  for node in @rows(before) {
    if before.nodes[node].print is some(print) { open.extend(after.ancestors[after.places[print]]) }
  }

  @open = open
  @select(after, after.counterpart(before, @selected))
}

pub fn Branches.toggle(edit self) {
  if not @open.add(@selected) { _ = @open.swap_remove(@selected) }
}

// Opens the selected branch, or steps into it if it's open.
pub fn Branches.go_in(edit self, family: Family) {
  if @is_closed(family, @selected) {
    @toggle()
  } else if family.children(@selected).first() is some(child) {
    @selected = child
  }
}

// Closes the selected branch, or steps out to its parent if there's nothing to close.
pub fn Branches.go_out(edit self, family: Family) {
  if family.nodes[@selected].descendants > 0 and @open.has(@selected) {
    @toggle()
  } else if family.parent(@selected) is some(parent) {
    @selected = parent
  }
}

pub fn Branches.open_all(edit self, family: Family) {
  for node in 0..family.nodes.size { @open.add(node) }
}

// Opens every branch, or closes all but the top if they're all open.
pub fn Branches.toggle_all(edit self, family: Family) {
  if @rows(family).size < family.nodes.size {
    @open_all(family)
  } else {
    @open = Set.of([0])
    if family.ancestors[@selected].get(1) is some(branch) { @selected = branch }
  }
}
