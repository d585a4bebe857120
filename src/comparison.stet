// Compares two surviving prints, flaw by flaw.
import ./inspection { FlawId, Inspection, PrintId, SceneId }
import ./prose { Line, add_section }

pub data Side {
  print: PrintId,
  // The flaws that this print has, where the other has the footage and it's clean.
  own: List<FlawId>,
  // How many flaws this print is missing the footage for.
  missing: Size,
}

pub data Comparison { first: Side, second: Side, shared: Size }

// With a scene, it covers only that scene's flaws. The prints may be given in either order.
pub fn compare(
  inspection: Inspection,
  one: PrintId,
  other: PrintId,
  scene: SceneId?,
) -> Comparison {
  (first, second) = (min(one, other), max(one, other))
  flaws = inspection.flaws_in(scene)
  Comparison {
    first: side_of(inspection, flaws, first, second),
    second: side_of(inspection, flaws, second, first),
    shared: flaws.count(id => has_flaw(inspection, first, id) and has_flaw(inspection, second, id)),
  }
}

fn side_of(inspection: Inspection, flaws: [FlawId], print: PrintId, other: PrintId) -> Side {
  own = flaws.filter(id => {
    has_flaw(inspection, print, id) and inspection.flaws[id].findings[other] is :absent
  })

  Side { print, own, missing: inspection.tally(flaws, print, :missing) }
}

fn has_flaw(inspection: Inspection, print: PrintId, id: FlawId) -> Bool {
  inspection.flaws[id].findings[print] is :physical | :copied
}

// Returns none if neither is.
pub fn Comparison.cleaner(self) -> PrintId? {
  if @first.own.size == @second.own.size { return none }
  if @first.own.size < @second.own.size { @first.print } else { @second.print }
}

pub fn Comparison.describe(self, inspection: Inspection) -> List<Line> {
  extent = if @first.missing > 0 or @second.missing > 0 {
    " in the footage that both have"
  } else {
    ""
  }

  verdict = match @cleaner() {
    some(print) => "{inspection.prints[print]} is the cleaner"
    none => "Neither is cleaner"
  }

  shared = if @shared == 0 { "no flaws" } else { @shared.with_noun("flaw", "flaws") }
  var lines: List<Line> = [:title("{verdict}{extent}."), :plain("They share {shared}.")]
  for side in [@first, @second] {
    if side.missing == 0 { continue }
    count = side.missing.with_noun("flaw", "flaws")
    name = inspection.prints[side.print]
    lines.push(:warning("{count} can't be compared, since {name} is missing that footage."))
  }

  for side in [@first, @second] {
    var own = side.own.map(id => flaw_line(inspection, side.print, id))
    if own.is_empty() { own.push(:plain("No flaws{extent}.")) }
    add_section(edit lines, "Only in {inspection.prints[side.print]}", own)
  }

  lines
}

fn flaw_line(inspection: Inspection, print: PrintId, id: FlawId) -> Line {
  :item("{inspection.flaw_label(id)}, {inspection.flaws[id].findings[print].name}")
}
