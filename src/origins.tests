import ./fixtures { list_of, misread_history, true_history }

// Describes the trace of a list's last flaw.
fn last_trace(words: Str) -> Text {
  family = Family.new(list_of(words))
  flaws = family.inspection.flaws
  traced = trace_flaw(family, flaws[flaws.size - 1])
  var text = if traced.origin is some(origin) { family.name(origin.source) } else { "nowhere" }
  for (role, prints) in [
    ("lacks", traced.lackers),
    ("strays", traced.strays),
    ("rivals", traced.rivals),
  ] {
    for print in prints { text.add(", {family.inspection.prints[print]} {role}") }
  }

  text
}

test "a flaw is traced to the lowest reel that could have passed it on" {
  expect last_trace("cca") == "Lost source 1"
  expect last_trace("ccm") == "Common source"
  expect last_trace("pca") == "A"
  expect last_trace("pc mc") == "A"
  expect last_trace("am") == "nowhere"
}

test "a scratch that came after a copy was made is no contradiction" {
  expect last_trace("pc pa") == "A"
  expect last_trace("pcc pca") == "A"
}

test "a contradiction names the prints that don't fit" {
  expect last_trace("cca acc") == "Common source, A lacks"
  expect last_trace("ccaaa aaccc ccaaa aaccc ccaac") == "Lost source 1, E strays"
  expect last_trace("ca pc") == "A, B strays"
  expect last_trace("pp") == "A, B rivals"
}

test "two scratches on one reel can't each have come before the other" {
  expect last_trace("pcc pca pac") == "A, B lacks"
}

test "a print isn't blamed for footage that it's missing" {
  expect last_trace("cccaa ccaaa acmca") == "Common source, A lacks, E lacks"
}

test "no flaw of a real history is a contradiction, whatever footage is lost" (seed: u64) {
  family = Family.new(true_history(seed))
  expect family.inspection.flaws.all(flaw => not trace_flaw(family, flaw).is_contradiction())
}

// A slow model: damages each reel at each moment in turn, and looks at what the prints would show.
fn could_have_happened(family: Family, flaw: Flaw) -> Bool {
  if flaw.findings.all(finding => finding is :absent | :missing) { return true }
  for damaged, node in family.nodes {
    copies = family.children(damaged)
    latest = if node.print is none { 0 } else { copies.size }
    for made_before in 0..=latest {
      var shown = List.filled(family.nodes.size, Finding.absent)
      shown[damaged] = :physical
      for below in damaged + 1..family.nodes.size {
        above = family.parent(below) else panic("only the top has no parent")
        if shown[above] is :copied or copies[made_before..].has(below) { shown[below] = :copied }
      }

      if family.inspection.print_ids().all(print => {
        flaw.findings[print] is :missing or flaw.findings[print] == shown[family.places[print]]
      }) {
        return true
      }
    }
  }

  false
}

test "a flaw is a contradiction exactly when no one accident in the tree explains it" (seed: u64) {
  family = Family.new(misread_history(seed))
  for flaw in family.inspection.flaws {
    expect trace_flaw(family, flaw).is_contradiction() == not could_have_happened(family, flaw)
  }
}
