import ./fixtures { lacks_copied_flaw, list_of, misread_history, tree_of, true_history }

test "prints that share a copied flaw have a lost source in common" {
  expect tree_of("cca") == "?(?(A B) C)"
  expect tree_of("ccca ccaa") == "?(?(?(A B) C) D)"
  expect tree_of("ccc") == "?(A B C)"
}

test "a print is above those that have its physical flaw copied" {
  expect tree_of("pca") == "?(A(B) C)"
  expect tree_of("ccp cpa") == "C(B(A))"
}

test "a print isn't placed below another just for having more flaws" {
  expect tree_of("cc ac") == "?(A ?(B))"
  expect tree_of("pa ap") == "?(A B)"
  expect tree_of("p") == "A"
}

test "a copy that was made before a later scratch comes first" {
  expect tree_of("pcc pca") == "A(C B)"
}

test "a print with missing footage joins a branch on its other flaws" {
  expect tree_of("ccma acca") == "?(?(A ?(B C)) D)"
  expect tree_of("pmc acc") == "A(?(B C))"
}

test "missing footage neither splits a branch nor puts a print in one" {
  expect tree_of("ccca ccma") == "?(?(A B C) D)"
  expect tree_of("ccma") == "?(?(A B) C D)"
}

test "no lost source is supposed for a flaw in footage that a print is missing" {
  expect tree_of("pc mc") == "A(B)"
  expect tree_of("pcc mca") == "A(C B)"
  expect tree_of("pcc aca") == "A(?(B) C)"
}

test "of two prints that each miss the other's flaw, the one that fits is on top" {
  expect tree_of("pmcc mpcc paac") == "B(A(C D))"
}

test "there's no tree for all of some clues that conflict" {
  list = list_of(each("cca acc", "pc cp", "pcca pacc"))
  expect gather(list).size < list.flaws.size or arrange(list, gather(list)) is none
}

test "a print isn't placed below one whose copied flaw it lacks, whatever else it has" {
  expect tree_of("pc pc pc ca") == "?(?(A) B)"
  expect tree_of("pc cp") == "?(A B)"
}

test "a flaw that was passed over still keeps a print from being placed below another" {
  expect tree_of("pca pca cac") == "?(?(A C) B)"
  expect tree_of("pcaa cacc aacc ccca ccca") == "?(?(A B C) D)"
}

test "one print that can't be a copy doesn't stop the others from being copies" {
  expect tree_of("pcc cca") == "?(?(A(B)) C)"
}

test "a flaw that's physical on two prints places neither" { expect tree_of("ppc") == "?(A B C)" }

test "a tree is found for any real history" (seed: u64) {
  list = true_history(seed)
  expect arrange(list, gather(list)) is not none
}

test "every print is in the tree once, and below none whose copied flaws it lacks" (seed: u64) {
  list = misread_history(seed)
  tree = likely_tree(list)
  expect tree.filter_map(node => node.print).sorted() == list.print_ids()
  expect tree[0].descendants == tree.size - 1

  for at, node in tree {
    upper = node.print else continue
    for lower in tree[at + 1..at + 1 + node.descendants].filter_map(below => below.print) {
      expect not lacks_copied_flaw(list, lower, upper)
    }
  }
}
