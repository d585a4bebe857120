import ./fixtures { list_of, misread_history }
import ./study { Study }

// The least and the most for each print.
fn ranges(words: Str) -> List<(Size, Size)> {
  study = Study.new(list_of(words))
  study.family.places.map(node => (study.generations[node].least, study.generations[node].most))
}

// Each print's generation, and where it may belong.
fn standings(words: Str) -> List<Text> {
  study = Study.new(list_of(words))
  study.family.places.map(node => {
    generation = study.generations[node]
    hosts = generation.maybe_under.map(host => ", under {study.family.name(host)}")
    generation.label() + hosts.join("")
  })
}

test "with no footage missing, a generation is exact" {
  expect ranges("pcc apc") == [(0, 0), (1, 1), (2, 2)]
  expect ranges("cca") == [(2, 2), (2, 2), (1, 1)]
}

test "a print may be as deep as the branches that its missing footage hides" {
  expect ranges("cccam ccaam")[4] == (1, 3)
  expect ranges("cccam ccaaa")[4] == (1, 2)
  expect ranges("pcam")[3] == (1, 2)
}

test "one flaw that's absent keeps a print out of a branch, and out of all inside it" {
  expect ranges("cccam cccaa ccaam")[4] == (1, 1)
}

test "copies go down with the print that they were made from" {
  expect ranges("ccamm aaapc")[3..] == [(1, 2), (2, 3)]
}

test "a late copy can't belong in a branch that was made before its flaw" {
  expect ranges("pccc paac accm")[3] == (1, 1)
}

test "a print may be a copy of one whose physical flaw is in its missing footage" {
  expect standings("pa / pm") == ["generation 1", "generation 1 to 2, under A"]
  expect standings("pa / pa") == ["generation 1", "generation 1"]
  expect standings("pcc / apm") == ["generation 0", "generation 1", "generation 1 to 2, under B"]
  expect standings("ccc / pcm / apm")
    == ["generation 1", "generation 2", "generation 1 to 3, under A, under B"]
}

test "it may have been made before the flaws that the other copies have" {
  expect standings("pac / pmc") == ["generation 1", "generation 1 to 2, under A", "generation 2"]
}

test "two prints may each be a copy of the other" {
  expect standings("cc / pm / mp") == ["generation 1 to 2, under B", "generation 1 to 2, under A"]
}

test "a print is never said to belong under one whose copied flaw it lacks" {
  expect standings("ca / pm") == ["generation 2", "generation 1"]
}

test "a node is always in a later generation than its parent" (seed: u64) {
  study = Study.new(misread_history(seed))
  for node, generation in study.generations {
    expect generation.least <= generation.most
    if study.family.parent(node) is some(parent) {
      expect study.generations[parent].most < generation.most
    }
  }
}
