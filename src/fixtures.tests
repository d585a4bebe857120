// What the tests share: inspection lists, both written and drawn, and short ways to read the
// results.
import io
import random
import ./draft { Draft }
import ./grouping { likely_tree }
import ./inspection { Finding, Flaw, Inspection, PrintId, SceneId }
import ./list_file { ListFile }
import ./scenes { nearest, rank_of }
import ./sheet
import ./study { Study }
import ./trees { Node }

const sample_file: [u8] = embed "../samples/harbour-light.csv"

pub fn sample_text() -> Text { sample_file.utf8_lossy() }

pub fn sample() -> Inspection { parsed(sample_text()) }

fn parsed(text: Str) -> Inspection {
  sheet.parse(text) catch e { panic("{e.message()}") }
}

// Each word is a flaw, with a letter for its finding in prints A, B, C and so on. A slash starts a
// new scene. The flaws are called f1, f2 and so on, and the scenes s1, s2 and so on.
pub fn list_of(words: Str) -> Inspection {
  print_count = (words.words().first() else panic("there's a flaw")).size
  var text = "flaw,scene", count = 0
  for name in "ABCDEFGHIJ"[..print_count].chars { text.add(",{name}") }
  for scene, flaws in words.split('/').list() {
    for word in flaws.words() {
      count += 1
      text.add("\nf{count},s{scene + 1}")
      for letter in word.chars { text.add(",{letter}") }
    }
  }

  parsed(text)
}

// The list as a file would have it.
pub fn text_of(list: Inspection) -> Text {
  var text = "flaw,scene,{list.prints.join(",")}\n"
  for flaw in list.flaws {
    findings = flaw.findings.map(finding => finding.name).join(",")
    text.add("{flaw.name},{list.scenes[flaw.scene]},{findings}\n")
  }

  text
}

// For a test that doesn't save. There's no such file.
pub fn draft_of(list: Inspection) -> Draft { Draft.new(ListFile.new("none.csv", ""), list) }

// Puts the text in list.csv, and opens that.
pub fn opened(text: Str) -> Draft {
  io.save("list.csv", text)
  Draft.new(ListFile.new("list.csv", text), parsed(text))
}

// Fills out a list with prints and flaws whose footage is all missing.
pub fn padded(list: Inspection, print_count: Size, flaw_count: Size) -> Inspection {
  var prints = list.prints, flaws = list.flaws
  while prints.size < print_count { prints.push("P{prints.size + 1}") }
  flaws.grow_to(flaw_count, Flaw { name: "padding", scene: 0, findings: [] })
  for edit flaw in flaws { flaw.findings.grow_to(print_count, :missing) }
  Inspection.new(prints, list.scenes, flaws)
}

// Writes the list's tree as in "?(A B(C))", where ? is a lost source.
pub fn tree_of(words: Str) -> Text {
  list = list_of(words)
  outline(list, likely_tree(list))
}

fn outline(inspection: Inspection, nodes: [Node]) -> Text {
  var trees = List<Text>(), at = 0
  while at < nodes.size {
    node = nodes[at]
    name = if node.print is some(print) { inspection.prints[print] } else { "?" }
    below = outline(inspection, nodes[at + 1..at + 1 + node.descendants])
    trees.push(if below.is_empty() { name } else { "{name}({below})" })
    at += 1 + node.descendants
  }

  trees.join(" ")
}

// Writes the ranks of the prints that have the scene, as in "1B 2A 2C".
pub fn ranking(words: Str, scene: SceneId = 0) -> Text {
  list = list_of(words)
  candidates = nearest(Study.new(list), scene)
  candidates.map(each => "{rank_of(candidates, each)}{list.prints[each.print]}").join(" ")
}

// The tests' own reading of "demonstrably lacks". It uses nothing of the program's, since it's
// there to check that.
pub fn lacks_copied_flaw(list: Inspection, lower: PrintId, upper: PrintId) -> Bool {
  list.flaws.any(
    flaw => flaw.findings[upper] is :copied and flaw.findings[lower] is :absent | :physical
  )
}

pub fn true_history(seed: u64) -> Inspection { inspection_of(surviving_reels(seed)) }

// A real history in which anything from a few findings to all of them were written down wrongly.
pub fn misread_history(seed: u64) -> Inspection {
  var rng = random.new(seed), reels = surviving_reels(rng.next())
  carelessness = [0.02, 0.05, 0.2, 1.0][rng.below(4)]
  for edit reel in reels {
    for edit finding in reel {
      if rng.chance(carelessness) { finding = Finding.all[rng.below(Finding.all.size)] }
    }
  }

  inspection_of(reels)
}

// A few prints and flaws that follow no history, with much missing and most flaws physical once.
pub fn jumbled_list(seed: u64) -> Inspection {
  var rng = random.new(seed), reels = List.filled(rng.between(2, 5), List<Finding>())
  for _ in 0..rng.between(1, 5) {
    damaged = rng.below(reels.size + 1)
    for reel in 0..reels.size {
      other = [Finding.copied, Finding.absent, Finding.missing][rng.below(3)]
      reels[reel].push(if reel == damaged { :physical } else { other })
    }
  }

  inspection_of(reels)
}

// Four to seven prints, whose flaws are physical nowhere and are much given to conflicts. Some of
// those are hidden by missing footage, so that no two flaws clash.
pub fn conflicting_list(seed: u64) -> Inspection {
  var rng = random.new(seed), reels = List.filled(rng.between(4, 7), List<Finding>())
  decay = 0.15 * F64(rng.below(4))
  for _ in 0..rng.between(2, 8) {
    row = reels.map(_ => if rng.chance(0.45) { Finding.copied } else { Finding.absent })
    for _ in 0..rng.between(1, 2) {
      for reel, finding in row {
        reels[reel].push(if rng.chance(decay) { :missing } else { finding })
      }
    }
  }

  inspection_of(reels)
}

// One list of each kind.
pub fn drawn_lists(seed: u64) -> List<Inspection> {
  [true_history(seed), misread_history(seed), jumbled_list(seed), conflicting_list(seed)]
}

// Acts out a history in which reels are copied and scratched in any order. Then some reels are
// lost, and some footage from the rest.
fn surviving_reels(seed: u64) -> List<List<Finding>> {
  var rng = random.new(seed), reels: List<List<Finding>> = [[]]
  for _ in 0..rng.between(1, 40) {
    chosen = rng.below(reels.size)
    if rng.chance(0.35) {
      reels.push(reels[chosen].map(finding => if finding is :absent { :absent } else { :copied }))
    } else {
      for reel in 0..reels.size {
        reels[reel].push(if reel == chosen { :physical } else { :absent })
      }
    }
  }

  rng.shuffle(edit reels)
  reels.truncate(rng.between(1, reels.size))
  decay = 0.15 * F64(rng.below(4))
  for edit reel in reels {
    for edit finding in reel {
      if rng.chance(decay) { finding = :missing }
    }
  }

  reels
}

fn inspection_of(reels: [List<Finding>]) -> Inspection {
  flaws = List.filled_by(reels[0].size, flaw => {
    Flaw { name: "f{flaw + 1}", scene: flaw % 3, findings: reels.map(reel => reel[flaw]) }
  })

  Inspection.new(List.filled_by(reels.size, print => "P{print + 1}"), ["s1", "s2", "s3"], flaws)
}
