// The flaws that say something about descent, in the form that the search for a tree needs.
import ./inspection { Finding, Flaw, Inspection, PrintId }

pub data Clue {
  findings: List<Finding>,
  // The print on which the flaw is physical, if that one survives.
  holder: PrintId?,
  // The prints that show the flaw in either form.
  bearers: List<PrintId>,
} where bearers.size > 0

pub fn Clue.is_lacked_by_none(self, prints: [PrintId]) -> Bool {
  prints.all(print => @findings[print] is not :absent)
}

// A flaw with no holder may have begun on footage that a surviving print has since lost.
pub fn Clue.may_begin_on(self, print: PrintId) -> Bool {
  if @holder is some(holder) { holder == print } else { @findings[print] is :missing }
}

pub fn gather(inspection: Inspection) -> List<Clue> {
  inspection.flaws.filter_map(flaw => clue_from(flaw))
}

// A flaw is no clue if nobody copied it, or if it's said to be physical on two reels.
fn clue_from(flaw: Flaw) -> Clue? {
  (holders, carriers) = (flaw.prints_with(:physical), flaw.prints_with(:copied))
  if carriers.is_empty() or holders.size > 1 { return none }
  Clue { findings: flaw.findings, holder: holders.first(), bearers: holders + carriers }
}
