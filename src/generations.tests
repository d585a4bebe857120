import ./fixtures { drawn_lists, lacks_copied_flaw, list_of, misread_history }
import ./inspection { Finding, Inspection }
import ./study { Study }

// The least and the most for each print.
fn ranges(words: Str) -> List<(Size, Size)> {
  study = Study.new(list_of(words))
  study.family.places.map(node => (study.generations[node].least, study.generations[node].most))
}

// Each print's generation, and where it may belong.
fn standings(words: Str) -> List<Text> {
  study = Study.new(list_of(words))
  study.family.places.map(node => {
    generation = study.generations[node]
    hosts = generation.maybe_under.map(host => ", under {study.family.name(host)}")
    generation.label() + hosts.join("")
  })
}

test "with no footage missing, a generation is exact" {
  expect ranges("pcc apc") == [(0, 0), (1, 1), (2, 2)]
  expect ranges("cca") == [(2, 2), (2, 2), (1, 1)]
}

test "a print may be as deep as the branches that its missing footage hides" {
  expect ranges("cccam ccaam")[4] == (1, 3)
  expect ranges("cccam ccaaa")[4] == (1, 2)
  expect ranges("pcam")[3] == (1, 2)
}

test "one flaw that's absent keeps a print out of a branch, and out of all inside it" {
  expect standings("cccam cccaa ccaam")[4] == "generation 1 to 2"
  expect standings("cccaa ccaam")[4] == "generation 1"
}

test "copies go down with the print that they were made from" {
  expect ranges("ccamm aaapc")[3..] == [(1, 2), (2, 3)]
}

test "a late copy can't belong in a branch that was made before its flaw" {
  expect ranges("pccc paac accm")[3] == (1, 1)
}

test "a print may be a copy of one whose physical flaw is in its missing footage" {
  expect standings("pa / pm") == ["generation 1", "generation 1 to 2, under A"]
  expect standings("pa / pa") == ["generation 1", "generation 1"]
  expect standings("pcc / apm") == ["generation 0", "generation 1", "generation 1 to 2, under B"]
  expect standings("ccc / pcm / apm")
    == ["generation 1", "generation 2", "generation 1 to 3, under A, under B"]
}

test "it may have been made before the flaws that the other copies have" {
  expect standings("pac / pmc") == ["generation 1", "generation 1 to 2, under A", "generation 2"]
}

test "two prints may each be a copy of the other" {
  expect standings("cc / pm / mp") == ["generation 1 to 2, under B", "generation 1 to 2, under A"]
}

test "a print is never said to belong under one whose copied flaw it lacks" {
  expect standings("ca / pm") == ["generation 2", "generation 1"]
}

test "nor under one whose copied flaw is lacked by a print that was surely made from it" {
  expect standings("pac mca mpm")[0] == "generation 1"
  expect standings("pac mcm mpm")[0] == "generation 1 to 2, under B"
}

test "a print that may belong under another takes its own lost source along" {
  expect standings("pm ac") == ["generation 1", "generation 2 to 3, under A"]
}

test "a possible source may instead belong between a print and its parent" {
  expect standings("mmc mcp pma")[1] == "generation 2 to 3, under A"
}

test "a print goes down with a branch that also holds its possible source" {
  expect standings("pmmc acca apma")[1..3]
    == ["generation 2 to 3, under A", "generation 2 to 4, under A, under B"]
}

test "even the top print may belong under one that's below it" {
  expect standings("mpcc mapm pmmc")[0] == "generation 0 to 3, under B, under C"
}

test "a print may have one of a lost source's flaws without the others" {
  expect ranges("cma caa")[1] == (1, 2)
}

test "that lost source would then be two reels, so its copies may be later too" {
  expect ranges("cma caa") == [(2, 3), (1, 2), (1, 1)]
  expect ranges("cma") == [(2, 2), (1, 2), (1, 1)]
}

test "a flaw widens no range if the print couldn't have it, or would stay where it is" {
  expect ranges("maca ccaa") == [(2, 2), (2, 2), (2, 2), (1, 1)]
  expect ranges("cm ca") == [(2, 2), (1, 1)]
}

test "a print may share a lost source that the rest of its branch can't" {
  expect ranges("maca ccma")[..2] == [(2, 3), (2, 2)]
}

test "a flaw that's put down to a print's missing footage may have come from above it" {
  expect ranges("pca mca") == [(1, 2), (2, 3), (1, 1)]
}

test "a print may share a flaw that's put down to another's missing footage" {
  expect ranges("cpaa cmam")[3] == (1, 2)
}

test "a node is always in a later generation than its parent" (seed: u64) {
  study = Study.new(misread_history(seed))
  for node, generation in study.generations {
    expect generation.least <= generation.most
    if study.family.parent(node) is some(parent) {
      expect study.generations[parent].most < generation.most
    }
  }
}

fn with_finding(list: Inspection, flaw: FlawId, print: PrintId, finding: Finding) -> Inspection {
  var flaws = copy list.flaws
  flaws[flaw].findings[print] = finding
  Inspection.new(list.prints, list.scenes, flaws)
}

fn is_below(study: Study, lower: PrintId, upper: PrintId) -> Bool {
  study.family.ancestors[study.family.places[lower]].has(study.family.places[upper])
}

// A slow model: reads each missing finding as copied in turn, and builds the tree again. Returns
// each print that would then go below the flaw's holder with no new contradiction, and that holder.
fn hidden_descents(study: Study) -> List<(PrintId, PrintId)> {
  list = study.family.inspection
  var descents = List<(PrintId, PrintId)>()
  for id, flaw in list.flaws {
    for upper in flaw.prints_with(:physical) {
      for lower in flaw.prints_with(:missing) {
        if is_below(study, lower, upper) { continue }
        supposed = Study.new(with_finding(list, id, lower, :copied))
        if is_below(supposed, lower, upper)
            and supposed.contradictions(none).all(each => study.traces[each].is_contradiction()) {
          descents.push((lower, upper))
        }
      }
    }
  }

  descents
}

test "a print's range and warning allow for each source that its missing footage could hide" (
  seed: u64,
) {
  for list in drawn_lists(seed) {
    study = Study.new(list)
    places = study.family.places
    for (lower, upper) in hidden_descents(study) {
      expect study.generation_of(lower).most > study.generation_of(upper).least
      line = study.family.ancestors[places[lower]] + [places[lower]]
      expect line.any(node => study.generations[node].maybe_under.has(places[upper]))
    }
  }
}

// This knows nothing of where flaws began. It leaves out lists with contradictions, in which one
// finding can change which flaws win, flaws that no print shows, and those that none lacks, which
// move every print alike.
test "no generation is called exact if a spot that the print is missing could make it later" (
  seed: u64,
) {
  for list in drawn_lists(seed) {
    study = Study.new(list)
    if study.contradictions(none).size > 0 { continue }
    for id, flaw in list.flaws {
      if study.traces[id].origin is none or not flaw.findings.has(:absent) { continue }
      for print in flaw.prints_with(:missing) {
        generation = study.generation_of(print)
        if generation.least < generation.most { continue }
        supposed = Study.new(with_finding(list, id, print, :copied))
        expect supposed.contradictions(none).size > 0
          or supposed.generation_of(print).least <= generation.most
      }
    }
  }
}

test "no warning names a print whose copied flaws are lacked" (seed: u64) {
  for list in drawn_lists(seed) {
    study = Study.new(list)
    for lower in list.print_ids() {
      for host in study.generation_of(lower).maybe_under {
        upper = study.family.nodes[host].print else continue
        expect not lacks_copied_flaw(list, lower, upper)
      }
    }
  }
}

test "whatever else a list says, only missing footage widens a range" (seed: u64) {
  for list in drawn_lists(seed) {
    var flaws = copy list.flaws
    for edit flaw in flaws {
      flaw.findings =
        flaw.findings.map(finding => if finding is :missing { :absent } else { finding })
    }

    for generation in Study.new(Inspection.new(list.prints, list.scenes, flaws)).generations {
      expect generation.least == generation.most and generation.maybe_under.is_empty()
      expect generation.maybe_had is none
    }
  }
}

// README.md's rule for a print that's missing the spot of another's physical flaw.
fn model_is_source(study: Study, node: NodeId, host: NodeId) -> Bool {
  list = study.family.inspection
  lower = study.family.nodes[node].print else return false
  upper = study.family.nodes[host].print else return false
  var moved: List<PrintId> = [lower]
  for id, flaw in list.flaws {
    if flaw.findings[lower] is :physical and not study.traces[id].is_contradiction() {
      moved.append(flaw.prints_with(:copied))
    }
  }

  list.flaws.any(flaw => flaw.findings[upper] is :physical and flaw.findings[lower] is :missing)
    and not is_below(study, lower, upper)
    and not moved.any(print => lacks_copied_flaw(list, print, upper))
}

// Whether the node's whole branch could go down from its parent to the host, a step at a time. At
// each step it stands where the first copy that has one of that reel's own flaws does.
fn model_can_sink(study: Study, node: NodeId, host: NodeId) -> Bool {
  family = study.family
  above = family.parent(host) else return false
  if host == node { return false }
  if family.parent(node) != above and not model_can_sink(study, node, above) { return false }

  prints = family.prints_in(node)
  if family.nodes[host].print is some(upper)
      and prints.any(print => lacks_copied_flaw(family.inspection, print, upper)) {
    return false
  }

  sound = study.traces.map(traced => if traced.is_contradiction() { none } else { traced.origin })
  children = family.children(host)
  place = children.first_where(
    child => sound.any(
      each => each is some(origin) and origin.source == host and origin.reaches(child)
    )
  ) else return false
  for id, flaw in family.inspection.flaws {
    origin = sound[id] else continue
    if origin.source != host and origin.source != above { continue }
    expected: Finding = if origin.reaches(place) { :copied } else { :absent }
    if not prints.all(print => [expected, :missing].has(flaw.findings[print])) { return false }
  }

  true
}

fn model_hosts(study: Study, node: NodeId) -> List<NodeId> {
  nodes: List<NodeId> = List.filled_by(study.family.nodes.size, each => each)
  nodes.filter(host => model_is_source(study, node, host) or model_can_sink(study, node, host))
}

fn model_clash(one: [Finding], other: [Finding]) -> Bool {
  pairs = List.filled_by(one.size, print => (one[print], other[print]))
  pairs.any(pair => pair is (:physical | :copied, :physical | :copied))
    and pairs.any(pair => pair is (:physical | :copied, :absent))
    and pairs.any(pair => pair is (:absent, :physical | :copied))
}

// README.md's rule for a print that's missing the spot of a flaw that's physical nowhere. Returns
// each flaw that it may have had, with the node that its line would be moved under.
fn model_hidden_flaws(study: Study, node: NodeId) -> List<(FlawId, NodeId)> {
  (family, flaws) = (study.family, study.family.inspection.flaws)
  print = family.nodes[node].print else return model_older_flaws(study, node)
  sound = List.filled_by(flaws.size, id => id).filter(id => not study.traces[id].is_contradiction())
  var hidden = List<(FlawId, NodeId)>()
  for id in sound {
    origin = study.traces[id].origin else continue
    var findings = copy flaws[id].findings
    if findings[print] is not :missing or findings.has(:physical) or origin.reaches(node) {
      continue
    }

    findings[print] = :copied
    if sound.any(other => model_clash(findings, flaws[other].findings)) { continue }

    sources_line = family.ancestors[origin.source] + [origin.source]
    shared = family.ancestors[node].filter(above => sources_line.has(above)).max() else 0
    if not family.prints_in(shared).any(each => findings[each] is :absent) { continue }
    is_in_line = sources_line.has(node) or family.ancestors[node].has(origin.source)
    hidden.push((id, if is_in_line { node } else { origin.source }))
  }

  hidden
}

// The flaws of a lost source that some other print may have had without the rest of them.
fn model_older_flaws(study: Study, node: NodeId) -> List<(FlawId, NodeId)> {
  family = study.family
  var own = List<FlawId>(), older = List<(FlawId, NodeId)>()
  for id, traced in study.traces {
    if traced.origin?.source == node and not traced.is_contradiction() { own.push(id) }
  }

  for print, place in family.places {
    lacks_one = own.any(id => family.inspection.flaws[id].findings[print] is :absent)
    if not lacks_one or family.ancestors[node].has(place) { continue }
    for (id, _) in model_hidden_flaws(study, place) {
      if own.has(id) { older.push((id, node)) }
    }
  }

  older
}

// Counts the copyings up the node's line to where it parts from the host's, and then those up the
// host's.
fn model_moved(family: Family, latest: [Int], node: NodeId, host: NodeId) -> Int {
  if node == 0 { return family.ancestors[host].size + 1 }
  var copyings = 0, reel = node
  for start in [node, host] {
    reel = start
    while not (family.ancestors[node].has(reel) and family.ancestors[host].has(reel)) {
      reel = family.parent(reel) else panic("the top is above them both")
      copyings += 1
    }
  }

  latest[reel] + copyings
}

test "every warning and range is the one that a slow model gives" (seed: u64) {
  for list in drawn_lists(seed) {
    study = Study.new(list)
    var latest = List<Int>()
    for node, generation in study.generations {
      hosts = model_hosts(study, node)
      var most = if study.family.parent(node) is some(parent) { latest[parent] + 1 } else { 0 }
      for host in hosts {
        most = max(most, model_moved(study.family, latest, node, host))
      }

      later = model_hidden_flaws(study, node)
        .map(((id, host)) => (id, model_moved(study.family, latest, node, host)))
        .filter(((_, moved)) => moved > most)
      most = later.map(((_, moved)) => moved).max() else most

      latest.push(most)
      expect (generation.least, generation.most) == (study.family.ancestors[node].size, most)
      expect generation.maybe_under == hosts
      expect if generation.maybe_had is some(id) { later.has((id, most)) } else { later.is_empty() }
    }
  }
}
