import ./fixtures { list_of }

test "a node knows its name, its parent and its children" {
  family = Family.new(list_of("ccca pcaa"))
  expect List.filled_by(family.nodes.size, node => family.name(node))
    == ["Common source", "Lost source 1", "A", "B", "C", "D"]
  expect family.ancestors == [[], [0], [0, 1], [0, 1, 2], [0, 1], [0]]
  expect family.parent(0) is none and family.parent(4) == 1
  expect family.children(0) == [1, 5] and family.children(1) == [2, 4] and family.children(3) == []
  expect family.prints_in(1) == [0, 1, 2] and family.places == [2, 3, 4, 5]
}
