// Which flaws the tree follows when they conflict, as README.md's three steps say.
import random
import ./fixtures { conflicting_list, list_of, misread_history, ranking, tree_of }
import ./inspection { Finding, Flaw, Inspection }
import ./study { Study }

// The names of the flaws that contradict the list's tree.
fn listed_in(list: Inspection) -> List<Text> {
  Study.new(list).contradictions(none).map(id => list.flaws[id].name)
}

fn listed(words: Str) -> List<Text> { listed_in(list_of(words)) }

test "of flaws that conflict, the better supported wins, and then the earlier" {
  expect tree_of("acc cca cca") == "?(?(A B) C)"
  expect tree_of("acc cca") == "?(A ?(B C))"
}

test "flaws aren't worse supported for having different footage missing" {
  expect listed("ccaaa ccaaa cacam cacaa cacma") == ["f1", "f2"]
  expect listed("ccaaa ccaaa ccaaa cacam cacaa cacma") == ["f4", "f5", "f6"]
  expect listed("cacam cacaa cacma ccaaa ccaaa ccaaa") == ["f4", "f5", "f6"]
}

test "flaws in a scene that two prints have lost don't side with a misread one" {
  words = "caca caca ccaa / ccmm ccmm ccmm ccmm"
  expect tree_of(words) == "?(?(A C) B D)" and listed(words) == ["f3"]
  expect ranking(words, scene: 1) == "1B 2A"
  expect listed("ccmm ccmm ccmm ccmm / ccaa caca caca") == ["f5"]
  expect listed("{"caca ".repeat(10)} ccaa / {"ccmm ".repeat(100)}") == ["f11"]
  expect listed("caca caca ccaa / mcmm mcmm mcmm mcmm") == ["f3"]
}

test "they do side with it if those prints are seen to lack them" {
  expect listed("caca caca ccaa / ccaa ccaa ccaa ccaa") == ["f1", "f2"]
}

test "nor does lost footage break a tie, which goes to the earlier flaw" {
  expect listed(each("caca ccaa", "ccaa caca") + each("", " / ccmm ccmm ccmm ccmm")) == ["f2"]
}

// Adds rows that are all copied or missing, anywhere in the list. Most are modeled on one flaw,
// with the footage missing wherever that one is absent.
fn with_dust(edit rng: random.Rng, list: Inspection) -> List<Flaw> {
  var flaws = copy list.flaws
  model = rng.choice(list.flaws) else return flaws
  for _ in 0..rng.between(1, 12) {
    findings = model.findings.map(finding => {
      is_shown = if rng.chance(0.1) { rng.chance(0.5) } else { finding is :physical | :copied }
      if is_shown { Finding.copied } else { Finding.missing }
    })

    flaws.insert(rng.below(flaws.size + 1), Flaw { name: "dust", scene: 0, findings })
  }

  flaws
}

test "flaws that fit either tree never change which flaws are listed" (seed: u64) {
  var rng = random.new(seed)
  for list in [conflicting_list(seed), misread_history(seed)] {
    var flaws = with_dust(edit rng, list)
    expect listed_in(Inspection.new(list.prints, list.scenes, flaws)) == listed_in(list)

    // They still fit either tree if a print that has no flaws at all is seen to lack them.
    for edit flaw in flaws { flaw.findings.push(:absent) }
    expect listed_in(Inspection.new(list.prints + ["clean"], list.scenes, flaws)) == listed_in(list)
  }
}

test "one flaw doesn't outvote ten, though no two clash, wherever its row is" {
  var rows: List<Text> = List.filled(5, "cmca") + List.filled(5, "mcac")
  place = each(0..=10)
  rows.insert(place, "ccaa")
  expect tree_of(rows.join(" ")) == "?(?(A C) ?(B D))"
  expect listed(rows.join(" ")) == ["f{place + 1}"]
}

test "nor any number, so the clean print is first for its scene" {
  count = each(5, 125)
  words = "ccaa / {"cmca ".repeat(count)} / {"mcac ".repeat(count)}"
  expect listed(words) == ["f1"]
  expect ranking(words, scene: 2) == "1C 2B 2D"
}

test "nor does a mistake that was made twice" {
  expect listed("ccaa ccaa {"cmca mcac ".repeat(3)}") == ["f1", "f2"]
}

test "of three kinds of row that conflict, the fewest are listed, and then the latest" {
  (specks, hairs, stains) = ("ccaa ccaa", "cmca cmca", "mcac mcac")
  expect listed("{specks} {hairs} {stains}") == ["f5", "f6"]
  expect listed("{specks} {hairs} {stains} mcac") == ["f3", "f4"]
  expect listed("{specks} {hairs} cmca {stains} mcac") == ["f1", "f2"]
}

test "two such mistakes in one list are each found" {
  words = "cacaaaaa cacaaaaa ccaaaaaa {"ccmmaaaa ".repeat(4)}"
    + "aaaaccaa {"aaaacmca ".repeat(5)} {"aaaamcac ".repeat(5)}"
  expect listed(words) == ["f3", "f8"]
  expect tree_of(words) == "?(?(?(A C) B) D ?(E G) ?(F H))"
}

// A list with no physical flaws, which would have no contradictions but for one of its first rows.
// Half of its footage is missing, so that its flaws often conflict without clashing.
fn list_with_one_mistake(edit rng: random.Rng) -> Inspection {
  prints = List.filled_by(rng.between(4, 6), print => "P{print + 1}")
  var flaws = List<Flaw>()
  for at in 0..rng.between(4, 14) {
    var findings: List<Finding> = [:copied, :copied, :absent]
    while findings.size < prints.size {
      findings.push(if rng.chance(0.3) { :absent } else { :missing })
    }

    rng.shuffle(edit findings)
    flaws.push(Flaw { name: "f{at + 1}", scene: 0, findings })
    if at > 0 and not listed_in(Inspection.new(prints, ["s1"], copy flaws[1..])).is_empty() {
      _ = flaws.pop()
    }
  }

  flaws.swap(0, rng.below(min(flaws.size, 3)))
  Inspection.new(prints, ["s1"], flaws)
}

// A slow model: takes out each row in turn.
fn rows_to_blame(list: Inspection) -> List<Text> {
  var names = List<Text>()
  for id, flaw in list.flaws {
    others = list.flaws[..id] + list.flaws[id + 1..]
    if listed_in(Inspection.new(list.prints, list.scenes, others)).is_empty() {
      names.push(flaw.name)
    }
  }

  names
}

test "if taking out one row would leave no contradictions, only the last such is listed" (
  seed: u64,
) {
  var rng = random.new(seed)
  for list in [list_with_one_mistake(edit rng), conflicting_list(seed)] {
    blamed = rows_to_blame(list)
    if listed_in(list).size > 0 and blamed.size > 0 {
      expect listed_in(list) == blamed.last_items(1)
    }
  }
}

// One list of all their prints, each of which lacks the other lists' flaws.
fn side_by_side(lists: [Inspection]) -> Inspection {
  prints = List.filled_by(lists.sum(list => list.prints.size), print => "P{print + 1}")
  var flaws = List<Flaw>(), before = List<Finding>()
  for list in lists {
    for flaw in list.flaws {
      var findings = before + flaw.findings
      findings.grow_to(prints.size, :absent)
      flaws.push(Flaw { ..flaw, findings })
    }

    before.grow_by(list.prints.size, :absent)
  }

  Inspection.new(prints, ["s1"], flaws)
}

test "mistakes in different branches each have one flaw listed" (seed: u64) {
  var rng = random.new(seed), lists = List<Inspection>()
  for _ in 0..3 { lists.push(list_with_one_mistake(edit rng)) }
  expect listed_in(side_by_side(lists)).size == lists.count(list => listed_in(list).size > 0)
}
