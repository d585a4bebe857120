import random
import ./fixtures { list_of, true_history }
import ./inspection { Change, Finding }

fn likeliest_in(words: Str) -> List<Spot> { likeliest(Study.new(list_of(words))) }

test "a false copied flaw that bars a print's copies comes first" {
  expect likeliest_in("pcc pcc pcc caa")[0] == Spot { flaw: 3, print: 0 }
}

test "so does the one finding on which several clashes rest" {
  expect likeliest_in("cccaa cccaa cccaa aaccc")[0] == Spot { flaw: 3, print: 2 }
}

test "both prints are suspected if a flaw is physical on two" {
  expect likeliest_in("pap").map(spot => spot.print).sorted() == [0, 2]
}

test "nothing is suspected if there's no contradiction" { expect likeliest_in("pc cc") == [] }

// With footage missing, three flaws can conflict though no two do, and then it may be overlooked.
test "with no footage missing, one misread finding that shows is always suspected" (seed: u64) {
  var rng = random.new(seed)
  for _ in 0..10 {
    list = true_history(rng.next())
    if list.flaws.is_empty() or list.flaws.any(flaw => flaw.findings.has(:missing)) { continue }
    (flaw, print) = (rng.below(list.flaws.size), rng.below(list.prints.size))
    study = Study.new(list.after(Change { flaw, print, to: Finding.all[rng.below(3)] }))
    if study.contradictions(none).size > 0 { expect likeliest(study).has(Spot { flaw, print }) }
  }
}
