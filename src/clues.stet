// The flaws that say something about descent, in the form that the search for a tree needs.
import bitset { BitSet }
import ./inspection { Finding, Flaw, Inspection, PrintId, lacks_copied_flaw_of }
import ./spreads { Spread }

// A position in a list of clues.
pub type ClueId = Size

pub type Clue {
  pub readonly findings: List<Finding>,
  // The print on which the flaw is physical, if that one survives.
  pub readonly holder: PrintId?,
  // The prints that show the flaw in either form. `spread` has them too, as a set that's quick to
  // compare with others. The search for a tree also goes through them one by one, and doing that
  // from the set makes a list with many conflicts about a tenth slower.
  pub readonly bearers: List<PrintId>,
  pub readonly spread: Spread,
} where bearers.size > 0
  claim every print: PrintId {
    @spread.bearers.has(print) == @bearers.has(print)
      and @spread.lackers.has(print) == (@findings.get(print) is some(:absent))
  }

// Its holder and its bearers are those that its findings give, and some print has it copied.
pub spec fn is_coherent(clue: Clue) -> Bool {
  opaque
  (any print in clue.bearers { clue.findings.get(print) is some(:copied) })
    and every print: PrintId {
      clue.bearers.has(print) == (clue.findings.get(print) is some(:physical | :copied))
        and (clue.holder == some(print)) == (clue.findings.get(print) is some(:physical))
    }
}

pub spec fn are_coherent(clues: [Clue], print_count: Size) -> Bool {
  every clue in clues {
    is_coherent(clue) and every bearer in clue.bearers { bearer < print_count }
  }
}

pub fn Clue.is_lacked_by_none(self, prints: BitSet) -> Bool {
  claim result == every print: PrintId {
    if prints.has(print) { @findings.get(print) is not some(:absent) }
  }

  not @spread.lackers.has_any(prints)
}

// No print is seen to lack it, so it can have come from a lost source above them all.
pub fn Clue.fits_any_tree(self) -> Bool { @holder is none and @spread.lackers.is_empty() }

// A flaw with no holder may have begun on footage that a surviving print has since lost.
pub fn Clue.may_begin_on(self, print: PrintId) -> Bool {
  if @holder is some(holder) { holder == print } else { @findings[print] is :missing }
}

// The flaw is physical on one print at most, and no print that has it copied is barred from being
// below that one.
pub spec fn is_regular(flaws: [Flaw], findings: [Finding]) -> Bool {
  opaque
  every holder in 0..findings.size {
    every print in 0..findings.size {
      if findings[holder] is :physical and findings[print] is :physical | :copied {
        not lacks_copied_flaw_of(flaws, print, holder)
          and (print == holder or findings[print] is :copied)
      }
    }
  }
}

// The clues are the flaws that were copied, with their findings unchanged.
pub spec fn are_clues_of(flaws: [Flaw], clues: [Clue]) -> Bool {
  (every clue in clues {
    any flaw in flaws { flaw.findings == clue.findings }
  })
    and every flaw in flaws {
      if flaw.findings.has(:copied) {
        any clue in clues { clue.findings == flaw.findings }
      }
    }
}

pub fn gather(inspection: Inspection) -> List<Clue> {
  claim are_coherent(result, inspection.prints.size)
  claim if (every flaw in inspection.flaws { is_regular(inspection.flaws, flaw.findings) }) {
    are_clues_of(inspection.flaws, result)
  }

  inspection.flaws.filter_map(flaw => clue_from(inspection, flaw))
}

// A flaw is no clue if nobody copied it, or if it's said to be physical on two reels.
fn clue_from(inspection: Inspection, flaw: Flaw) -> Clue? {
  claim if result is some(clue) {
    is_coherent(clue) and every bearer in clue.bearers { bearer < flaw.findings.size }
  }

  claim if is_regular(inspection.flaws, flaw.findings) {
    if result is some(clue) {
      clue.findings == flaw.findings
    } else {
      not flaw.findings.has(:copied)
    }
  }

  holders = flaw.prints_with(:physical)
  if holders.size > 1 { return none }

  // A print that can't be below the holder is left out, so that the other copies still can be.
  var findings = flaw.findings, carriers = List<PrintId>()
  for print, finding in flaw.findings {
    invariant if is_regular(inspection.flaws, flaw.findings) { findings == flaw.findings }
    invariant every each: PrintId {
      carriers.has(each) == (each < print and findings[each] is :copied)
    }

    invariant every each, seen in flaw.findings {
      findings[each] == seen or (each < print and seen is :copied and findings[each] is :missing)
    }

    if finding is not :copied { continue }
    if holders.all(holder => inspection.may_descend(print, holder)) {
      carriers.push(print)
    } else {
      findings[print] = :missing
    }
  }

  if carriers.is_empty() { return none }
  Clue {
    findings,
    holder: holders.first(),
    bearers: holders + carriers,
    spread: Spread.new(findings),
  }
}
