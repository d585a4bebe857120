import ./clues { gather }
import ./fixtures { list_of, outline, true_history }

fn tree_of(words: Str) -> Text {
  list = list_of(words)
  outline(list, arrange(list, gather(list)) else return "none")
}

test "prints that share a copied flaw have a lost source in common" {
  expect tree_of("cca") == "?(?(A B) C)"
  expect tree_of("ccca ccaa") == "?(?(?(A B) C) D)"
  expect tree_of("ccc") == "?(A B C)"
}

test "a print is above those that have its physical flaw copied" {
  expect tree_of("pca") == "?(A(B) C)"
  expect tree_of("ccp cpa") == "C(B(A))"
}

test "a print isn't placed below another just for having more flaws" {
  expect tree_of("cc ac") == "?(A ?(B))"
  expect tree_of("pa ap") == "?(A B)"
  expect tree_of("p") == "A"
}

test "a copy that was made before a later scratch comes first" {
  expect tree_of("pcc pca") == "A(C B)"
}

test "a print with missing footage joins a branch on its other flaws" {
  expect tree_of("ccma acca") == "?(?(A ?(B C)) D)"
  expect tree_of("pmc acc") == "A(?(B C))"
}

test "missing footage neither splits a branch nor puts a print in one" {
  expect tree_of("ccca ccma") == "?(?(A B C) D)"
  expect tree_of("ccma") == "?(?(A B) C D)"
}

test "no lost source is supposed for a flaw in footage that a print is missing" {
  expect tree_of("pc mc") == "A(B)"
  expect tree_of("pcc mca") == "A(C B)"
  expect tree_of("pcc aca") == "A(?(B) C)"
}

test "of two prints that each miss the other's flaw, the one that fits is on top" {
  expect tree_of("pmcc mpcc paac") == "B(A(C D))"
}

test "there's no tree for clues that conflict" {
  expect tree_of("cca acc") == "none"
  expect tree_of("pc cp") == "none"
  expect tree_of("pc ca") == "none"
}

test "a tree is found for any real history" (seed: u64) {
  list = true_history(seed)
  expect arrange(list, gather(list)) is not none
}
