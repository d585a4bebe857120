// Compares two surviving prints, flaw by flaw.
import ./inspection { Finding, Flaw, FlawId, Inspection, PrintId, SceneId }
import ./prose { Line, add_section }

pub data Side {
  print: PrintId,
  // The flaws that this print has, where the other has the footage and it's clean.
  own: List<FlawId>,
  // How many flaws this print is missing the footage for.
  missing: Size,
}

pub data Comparison { first: Side, second: Side, shared: Size }

// What the print shows at a flaw's spot, or none if the flaw is outside the scene.
spec fn seen(flaw: Flaw, scene: SceneId?, print: Int) -> Finding? {
  if scene is some(only) and flaw.scene != only { return none }
  flaw.findings.get(print)
}

spec fn shows(flaw: Flaw, scene: SceneId?, print: Int) -> Bool {
  seen(flaw, scene, print) is some(:physical | :copied)
}

// The flaws before `end` that the print shows and the other is seen to lack, in the list's order.
spec fn own_flaws(flaws: [Flaw], scene: SceneId?, print: Int, other: Int, end: Int) -> [Int] {
  range_list(0, end).filter(id => {
    flaws.get(id) is some(flaw)
      and shows(flaw, scene, print)
      and seen(flaw, scene, other) is some(:absent)
  })
}

spec fn is_true_to_list(flaws: [Flaw], scene: SceneId?, side: Side, other: PrintId) -> Bool {
  side.own == own_flaws(flaws, scene, side.print, other, flaws.size)
    and side.missing == flaws.count(flaw => seen(flaw, scene, side.print) is some(:missing))
}

// With a scene, it covers only that scene's flaws. The prints may be given in either order.
pub fn compare(
  inspection: Inspection,
  one: PrintId,
  other: PrintId,
  scene: SceneId?,
) -> Comparison {
  require one < inspection.prints.size, other < inspection.prints.size
  claim never panics
  claim result.first.print == min(one, other) and result.second.print == max(one, other)
  claim is_true_to_list(inspection.flaws, scene, result.first, result.second.print)
  claim is_true_to_list(inspection.flaws, scene, result.second, result.first.print)
  claim result.shared
    == inspection.flaws.count(flaw => shows(flaw, scene, one) and shows(flaw, scene, other))

  (first, second) = (min(one, other), max(one, other))
  shared = inspection.flaws.count(flaw => {
    flaw.is_in(scene) and flaw.findings[first].is_present() and flaw.findings[second].is_present()
  })

  Comparison {
    first: side_of(inspection, first, second, scene),
    second: side_of(inspection, second, first, scene),
    shared,
  }
}

fn side_of(inspection: Inspection, print: PrintId, other: PrintId, scene: SceneId?) -> Side {
  require print < inspection.prints.size, other < inspection.prints.size
  claim never panics
  claim result.print == print and is_true_to_list(inspection.flaws, scene, result, other)

  var own = List<FlawId>(), missing: Size = 0
  for id, flaw in inspection.flaws {
    invariant own == own_flaws(inspection.flaws, scene, print, other, id)
    invariant missing
      == inspection.flaws[..id].count(done => seen(done, scene, print) is some(:missing))

    if not flaw.is_in(scene) { continue }
    if flaw.findings[print].is_present() and flaw.findings[other] is :absent { own.push(id) }
    if flaw.findings[print] is :missing { missing += 1 }
  }

  Side { print, own, missing }
}

// Returns none if neither is.
pub fn Comparison.cleaner(self) -> PrintId? {
  claim (result is none) == (@first.own.size == @second.own.size)
  claim if @first.own.size < @second.own.size { result == some(@first.print) }
  claim if @second.own.size < @first.own.size { result == some(@second.print) }

  if @first.own.size == @second.own.size { return none }
  if @first.own.size < @second.own.size { @first.print } else { @second.print }
}

// **It makes no difference which of the two is marked.**
pub proof fn order_is_ignored(
  inspection: Inspection,
  one: PrintId,
  other: PrintId,
  scene: SceneId?,
) {
  require one < inspection.prints.size, other < inspection.prints.size

  claim compare(inspection, one, other, scene) == compare(inspection, other, one, scene)
}

// **A print that has lost all of the footage is neither the cleaner nor the less clean.**
pub proof fn lost_footage_decides_nothing(
  inspection: Inspection,
  lost: PrintId,
  other: PrintId,
  scene: SceneId?,
) {
  require lost < inspection.prints.size, other < inspection.prints.size
  require every flaw in inspection.flaws { seen(flaw, scene, lost) is none | some(:missing) }

  claim compare(inspection, lost, other, scene).cleaner() is none
}

pub fn Comparison.describe(self, inspection: Inspection) -> List<Line> {
  extent = if @first.missing > 0 or @second.missing > 0 {
    " in the footage that both have"
  } else {
    ""
  }

  verdict = match @cleaner() {
    some(print) => "{inspection.prints[print]} is the cleaner"
    none => "Neither is cleaner"
  }

  shared = if @shared == 0 { "no flaws" } else { @shared.with_noun("flaw", "flaws") }
  var lines: List<Line> = [:title("{verdict}{extent}."), :plain("They share {shared}.")]
  for side in [@first, @second] {
    if side.missing == 0 { continue }
    count = side.missing.with_noun("flaw", "flaws")
    name = inspection.prints[side.print]
    lines.push(:warning("{count} can't be compared, since {name} is missing that footage."))
  }

  for side in [@first, @second] {
    var own = side.own.map(id => flaw_line(inspection, side.print, id))
    if own.is_empty() { own.push(:plain("No flaws{extent}.")) }
    add_section(edit lines, "Only in {inspection.prints[side.print]}", own)
  }

  lines
}

fn flaw_line(inspection: Inspection, print: PrintId, id: FlawId) -> Line {
  :item("{inspection.flaw_label(id)}, {inspection.flaws[id].findings[print].name}")
}
