// What the restorer saw: each flaw, and what each surviving print shows at that spot.
import bitset { BitSet }
import ./words { listed }

// A position in an Inspection's `prints`, `flaws` or `scenes`.
pub type PrintId = Size
pub type FlawId = Size
pub type SceneId = Size

pub type Finding =
  | physical  // The damage is on this very reel.
  | copied    // A photograph of the damage was printed in from an earlier reel.
  | absent    // The footage is there, and it's clean.
  | missing   // The footage is gone, so nobody can tell.

pub data Flaw { name: Text, scene: SceneId, findings: List<Finding> }

// Gives one print a new finding for one flaw.
pub data Change { flaw: FlawId, print: PrintId, to: Finding }

// Whether the print shows the flaw, in either form. One that does is a bearer.
pub fn Finding.is_present(self) -> Bool { self is :physical | :copied }

// Whether a print with this finding can't have inherited the flaw. Where the damage is physical it
// began on that reel, so it wasn't inherited.
pub table Finding.rules_out_inheriting(self) -> Bool {
  :absent or :physical => true
  :copied or :missing  => false
}

// The prints that can't have inherited it, which are barred from being below any that has it
// copied.
pub fn Flaw.barred_prints(self) -> BitSet {
  claim every print: PrintId {
    result.has(print) == (@findings.get(print) is some(:absent | :physical))
  }

  var barred = BitSet.new()
  for print, finding in @findings {
    if finding.rules_out_inheriting() { barred.add(print) }
  }

  barred
}

// Whether this flaw shows that `lower` wasn't made from `upper`. A physical flaw of `upper` shows
// nothing, since the reel may have been damaged after the copy was made.
pub fn Flaw.forbids(self, lower: PrintId, upper: PrintId) -> Bool {
  @findings[upper] is :copied and @findings[lower].rules_out_inheriting()
}

// With no scene, the whole film is meant.
pub fn Flaw.is_in(self, scene: SceneId?) -> Bool { scene is none or scene == some(@scene) }

pub fn Flaw.prints_with(self, wanted: Finding) -> List<PrintId> {
  claim every print: PrintId { result.has(print) == (@findings.get(print) == some(wanted)) }
  claim every print: PrintId { result.count_of(print) <= 1 }

  var prints = List<PrintId>()
  for print, finding in @findings {
    if finding == wanted { prints.push(print) }
  }

  prints
}

pub type Inspection {
  pub readonly prints: List<Text>,
  pub readonly scenes: List<Text>,
  pub readonly flaws: List<Flaw>,
  // For each print, those that can't be below it. The search for a tree asks many times over.
  barred: List<BitSet>,
}
  claim @prints.size > 0
  claim every flaw in @flaws { flaw.findings.size == @prints.size }
  claim @barred.size == @prints.size and every upper, prints in @barred {
    every lower: PrintId {
      prints.has(lower) == lacks_copied_flaw_of(@flaws, lower, upper)
    }
  }

// Some flaw is copied in `upper`, and `lower` has that footage but not the copied flaw.
pub spec fn lacks_copied_flaw_of(flaws: [Flaw], lower: Int, upper: Int) -> Bool {
  any flaw in flaws {
    flaw.findings.get(upper) is some(:copied)
      and flaw.findings.get(lower) is some(:absent | :physical)
  }
}

pub fn Inspection.new(
  take prints: List<Text>,
  take scenes: List<Text>,
  take flaws: List<Flaw>,
) -> Inspection {
  require prints.size > 0
  require flaws.all(flaw => flaw.findings.size == prints.size and flaw.scene < scenes.size)

  barred = barred_from_below(flaws, prints.size)
  Inspection { prints, scenes, flaws, barred }
}

// For each print, those that lack one of its copied flaws.
fn barred_from_below(flaws: [Flaw], print_count: Size) -> List<BitSet> {
  proved require every flaw in flaws { flaw.findings.size == print_count }
  claim result.size == print_count and every upper, barred in result {
    every lower: PrintId {
      barred.has(lower) == lacks_copied_flaw_of(flaws, lower, upper)
    }
  }

  var barred = List.filled(print_count, BitSet.new())
  for flaw in flaws {
    prints = flaw.barred_prints()
    for upper, finding in flaw.findings {
      if finding is :copied { barred[upper].add_all(prints) }
    }
  }

  barred
}

// The finding that the change would replace.
pub fn Inspection.finding_under(self, change: Change) -> Finding {
  @flaws[change.flaw].findings[change.print]
}

pub fn Inspection.after(self, change: Change) -> Inspection {
  // The one finding changes, and nothing else does.
  claim result.prints == @prints and result.scenes == @scenes and result.flaws.size == @flaws.size
  claim every id, flaw in result.flaws {
    flaw.name == @flaws[id].name
      and flaw.scene == @flaws[id].scene
      and every print, finding in flaw.findings {
        finding
          == if id == change.flaw and print == change.print {
            change.to
          } else {
            @flaws[id].findings[print]
          }
      }
  }

  var flaws = @flaws
  flaws[change.flaw].findings[change.print] = change.to
  Inspection.new(@prints, @scenes, flaws)
}

// Whether `lower` could have been made from `upper`, directly or through other prints.
pub fn Inspection.may_descend(self, lower: PrintId, upper: PrintId) -> Bool {
  // Missing footage never stands in the way.
  claim result == not lacks_copied_flaw_of(@flaws, lower, upper)

  not @barred[upper].has(lower)
}

pub fn Inspection.print_ids(self) -> List<PrintId> {
  claim every print: PrintId { result.count_of(print) == Int(print < @prints.size) }

  List.filled_by(@prints.size, print => print)
}

// With no scene, the whole film is meant.
pub fn Inspection.flaws_in(self, scene: SceneId?) -> List<FlawId> {
  List.filled_by(@flaws.size, id => FlawId(id)).filter(id => @flaws[id].is_in(scene))
}

pub spec fn ids_in_scene(flaws: [Flaw], scene: Int, end: Int) -> [Int] {
  range_list(0, end).filter(id => flaws.get(id) is some(flaw) and flaw.scene == scene)
}

pub fn Inspection.flaws_by_scene(self) -> List<List<FlawId>> {
  claim result.size == @scenes.size
  claim every scene, ids in result { ids == ids_in_scene(@flaws, scene, @flaws.size) }
  claim every scene, ids in result {
    every id: FlawId {
      ids.has(id) == (id < @flaws.size and @flaws[id].scene == scene)
    }
  }

  var by_scene = List.filled(@scenes.size, List<FlawId>())
  for id, flaw in @flaws {
    invariant every scene, ids in by_scene { ids == ids_in_scene(@flaws, scene, id) }

    by_scene[flaw.scene].push(id)
  }

  by_scene
}

// For each print, the flaws that are physical on it.
pub spec fn is_damage_of(inspection: Inspection, damage: [List<FlawId>]) -> Bool {
  damage.size == inspection.prints.size and every print, ids in damage {
    every id: FlawId {
      ids.has(id)
        == (id < inspection.flaws.size and inspection.flaws[id].findings[print] is :physical)
    }
  }
}

pub fn Inspection.physical_flaws_by_print(self) -> List<List<FlawId>> {
  claim is_damage_of(self, result)

  var by_print = List.filled(@prints.size, List<FlawId>())
  for id, flaw in @flaws {
    for print, finding in flaw.findings {
      if finding is :physical { by_print[print].push(id) }
    }
  }

  by_print
}

// How many of these flaws have this finding in the print.
pub fn Inspection.tally(self, flaws: [FlawId], print: PrintId, wanted: Finding) -> Size {
  claim result == flaws.count(id => @flaws.get(id)?.findings.get(print) == some(wanted))
  claim (result > 0) == any id in flaws { @flaws.get(id)?.findings.get(print) == some(wanted) }

  flaws.count(id => @flaws[id].findings[print] == wanted)
}

pub fn Inspection.flaw_label(self, id: FlawId) -> Text {
  "{@flaws[id].name} ({@scenes[@flaws[id].scene]})"
}

// Joins the prints' names as in "Oslo, Rome and Lima".
pub fn Inspection.names(self, prints: [PrintId]) -> Text {
  listed(prints.map(print => @prints[print]))
}
