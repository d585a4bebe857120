import ./fixtures { drawn_lists, list_of, misread_history, ranking }

test "an earlier generation is nearer, even if it's more scratched" {
  expect ranking("aap / ccp cpa") == "1C 2B 3A"
}

test "within a generation, fewer copied flaws are nearer, and then fewer physical ones" {
  expect ranking("ca ca ac") == "1B 2A"
  expect ranking("paa") == "1B 1C 3A"
}

test "the next print is offered if the nearest is missing the scene" {
  expect ranking("maa / pcc apc") == "1B 2C"
  expect ranking("mm / pc") == ""
}

test "a print with part of the scene comes after those with all of it" {
  expect ranking("maa aaa / pcc apc") == "1B 2C 3A"
}

test "a print doesn't look cleaner for the spots that it's missing" {
  expect ranking("mc mm cc") == "1A 1B"
}

test "a fragment doesn't look early because its telltale footage is gone" {
  expect ranking("aaaaa / cccam ccaam") == "1D 2C 3A 3B 3E"
}

test "a print that may be a copy comes after its possible source" {
  expect ranking("pa / pm") == "1A 2B"
  expect ranking("pac / pmc") == "1A 2B 3C"
  expect ranking("pcc / apm") == "1A 2B 3C"
  expect ranking("ccc / pcm / apm") == "1A 2B 3C"
}

test "a print isn't first because it's missing the spot of a lost source's flaw" {
  expect ranking("aap / cma caa") == "1C 2B 3A"
}

test "prints that may each be a copy of the other share a rank" {
  expect ranking("cc / pm / mp") == "1A 1B"
}

test "a print that can't be a copy keeps its rank" {
  expect ranking("pa / pa") == "1B 2A"
  expect ranking("ca / pm") == "1B 2A"
}

test "a scene is described in three groups" {
  expect describe(Study.new(list_of("pcmm aamc")), 0) == [
    :title("s1"),
    :heading("Prints with the whole scene"),
    :plain("1. A"),
    :detail("generation 1, 1 physical flaw"),
    :plain("2. B"),
    :detail("generation 2, 1 copied flaw"),
    :heading("Prints with part of it"),
    :plain("3. D"),
    :detail("generation 2 to 3, 1 copied flaw, 1 spot missing"),
    :heading("Prints without it"),
    :plain("C"),
  ]
}

test "a copy never comes before its own source, if that has the whole scene" (seed: u64) {
  study = Study.new(misread_history(seed))
  places = study.family.places
  candidates = nearest(study, each(0..3))
  for at, later in candidates {
    for earlier in candidates[..at] {
      expect later.missing > 0
        or not study.family.ancestors[places[earlier.print]].has(places[later.print])
    }
  }
}

// A slow model of README.md's order: each measure in turn knocks out all but the prints that do
// best by it. Those that are left share the next rank, and the rest go round again.
fn model_ranking(study: Study, scene: SceneId) -> List<Text> {
  list = study.family.inspection
  var waiting = List<(PrintId, List<Int>)>(), ranked = List<Text>()
  for print in list.print_ids() {
    seen = list.flaws.filter(flaw => flaw.scene == scene).map(flaw => flaw.findings[print])
    if seen.all(finding => finding is :missing) { continue }
    waiting.push(
      (
        print,
        [
          Int(seen.has(:missing)),
          study.generations[study.family.places[print]].most,
          seen.count(finding => finding is :copied | :missing),
          seen.count(finding => finding is :physical),
        ],
      )
    )
  }

  while not waiting.is_empty() {
    var best = copy waiting
    for measure in 0..4 {
      lowest = best.map(((_, measures)) => measures[measure]).min()
      best.retain(((_, measures)) => measures[measure] == lowest)
    }

    rank = ranked.size + 1
    for (print, _) in best { ranked.push("{rank}. {list.prints[print]}") }
    waiting.retain(entry => not best.has(entry))
  }

  ranked
}

test "a scene's prints are shown in the order, and with the ranks, that a slow model gives" (
  seed: u64,
) {
  for list in drawn_lists(seed) {
    study = Study.new(list)
    for scene in 0..list.scenes.size {
      var shown = List<Text>()
      for line in describe(study, scene) {
        if line is :plain(text) and text[0].is_digit() { shown.push(text) }
      }

      expect shown == model_ranking(study, scene)
    }
  }
}
