import ./fixtures { drawn_lists, list_of, padded, sample }

fn finished(list: Inspection) -> Recheck {
  var recheck = Recheck.new(Frozen.of(Study.new(list)))
  while not recheck.is_done() { recheck.step() }
  recheck
}

fn suggested(list: Inspection) -> List<Text> {
  finished(list).suggestions.map(found => {
    (flaw, print) = (list.flaws[found.change.flaw].name, list.prints[found.change.print])
    "{flaw} in {print} to {found.change.to.name}: {found.left.size}"
  })
}

test "the sample has two suggestions for each of its mistakes" {
  expect suggested(sample()) == [
    "Speck by the mast in London to absent: 1",
    "Speck by the mast in Prague to absent: 1",
    "Grease pencil cross in Wellington to absent: 1",
    "Grease pencil cross in Amsterdam to absent: 1",
  ]
}

test "the finding behind three contradictions comes first, though it's in none of them" {
  found = suggested(list_of("pcm pcm pcm / cam"))
  expect found.size == 12 and not found.any(line => line.contains(" in C "))
  expect found[..6] == [
    "f4 in A to physical: 0",
    "f4 in A to absent: 0",
    "f4 in B to copied: 0",
    "f1 in A to copied: 2",
    "f1 in A to absent: 2",
    "f1 in B to absent: 2",
  ]
  expect found[3..].all(line => line.ends_with(": 2"))
}

test "with no contradictions there's nothing to try" {
  expect finished(list_of("pc cc")).changes == []
}

// A slow model: writes out each changed list, and then picks those that leave 0, 1, 2 and so on.
fn model_suggestions(list: Inspection) -> List<Suggestion> {
  var all = List<Suggestion>()
  for flaw in 0..list.flaws.size {
    for print, now in list.flaws[flaw].findings {
      for to in [Finding.physical, Finding.copied, Finding.absent] {
        if now is :missing or now == to { continue }
        var flaws = list.flaws
        flaws[flaw].findings[print] = to
        left = Study.new(Inspection.new(list.prints, list.scenes, flaws)).contradictions(none)
        all.push(Suggestion { change: Change { flaw, print, to }, left })
      }
    }
  }

  List
    .filled_by(Study.new(list).contradictions(none).size, count => count)
    .flat_map(count => all.filter(found => found.left.size == count))
}

test "on a small list, every suggestion is listed, in order" (seed: u64) {
  for list in drawn_lists(seed) { expect finished(list).suggestions == model_suggestions(list) }
}

test "every change is tried with up to 20 prints and 250 flaws, and then only the likeliest" {
  list = list_of("pca pca pca caa aaa")
  largest = finished(padded(list, 20, 250))
  expect largest.is_thorough and largest.tried == 2 * 15

  (prints, flaws) = each((21, 250), (20, 251))
  larger = finished(padded(list, prints, flaws))
  expect not larger.is_thorough and larger.tried < largest.tried
  expect larger.suggestions == largest.suggestions
}

test "what's suggested for a larger list is true, and in order" (seed: u64) {
  for drawn in drawn_lists(seed) {
    list = padded(drawn, 21, drawn.flaws.size)
    recheck = finished(list)
    expect recheck.suggestions
      == model_suggestions(list).filter(found => recheck.changes.has(found.change))
  }
}

test "when time runs out, a larger list's search ends with what it has found" {
  var recheck = Recheck.new(Frozen.of(Study.new(padded(list_of("pc pc pc ca"), 21, 4))))
  recheck.try_batch()
  (tried, found) = (recheck.tried, copy recheck.suggestions)
  expect not recheck.is_done() and found.size > 0

  recheck.time_left = 0s
  recheck.try_batch()
  expect recheck.is_done() and recheck.tried == tried and recheck.suggestions == found
}
