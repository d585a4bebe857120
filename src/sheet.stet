// Reads an inspection list from a CSV table with a row for each flaw and a column for each print,
// and writes corrections back into it.
import csv
import printf
import unicode
import ./family { is_supposed_source_name }
import ./inspection { Finding, Flaw, Inspection }

// The flaw's name and its scene come before the prints.
const leading_columns = 2

const separators: List<csv.Separator> = [',', ';', '\t', '|']

pub type Mistake =
  | not_csv(csv.ParseError)
  | bad_header
  | unnamed_print(column: Size)
  | repeated_print(name: Text)
  | reserved_name(name: Text)
  | no_flaws
  | wrong_length(line: Size, cells: Size, expected: Size)
  | unnamed_flaw(line: Size)
  | bad_finding(line: Size, print: Text, cell: Text)

pub fn Mistake.message(self) -> Text {
  match self {
    :not_csv(reason) => "{reason}"
    :bad_header => "the first row has to be flaw, scene and then the name of each print"
    :unnamed_print(column) => "the print in column {column} has no name"
    :repeated_print(name) => "two prints are called {name}"
    :reserved_name(name) =>
      "the print called {name} needs another name, since such names are kept for supposed sources"
    :no_flaws => "no flaws are listed"
    :wrong_length(line, cells, expected) =>
      "line {line} has {cells.with_noun("cell", "cells")}, but the first row has {expected}"
    :unnamed_flaw(line) => "line {line} needs both a flaw and a scene"
    :bad_finding(line, print, cell) =>
      "line {line}: {print} has \"{cell}\", which isn't physical, copied, absent or missing"
  }
}

data Row { line: Size, cells: List<Text> }

pub fn parse(text: Str) -> Inspection {
  rows = read_rows(text) catch e { fail Mistake.not_csv(e) }
  header = rows.first() else fail Mistake.bad_header
  prints = print_names(header.cells)
  if rows.size == 1 { fail Mistake.no_flaws }

  var scenes = List<Text>(), scene_ids = Map<Text, Size>(), flaws = List<Flaw>()
  for row in rows[1..] {
    if row.cells.size != header.cells.size {
      fail Mistake.wrong_length(row.line, row.cells.size, header.cells.size)
    }

    (name, scene_name) = (row.cells[0], row.cells[1])
    if name.is_empty() or scene_name.is_empty() { fail Mistake.unnamed_flaw(row.line) }

    scene = scene_ids.get_or_insert(unicode.name_key(scene_name), scenes.size)
    if scene == scenes.size { scenes.push(scene_name) }
    flaws.push(Flaw { name, scene, findings: findings_in(row, prints) })
  }

  Inspection.new(prints, scenes, flaws)
}

// Returns the text with the findings of `inspection`, which has to be its own list or a correction
// of that. Only the cells whose findings differ are touched.
pub fn with_findings(text: Str, inspection: Inspection) -> Text {
  rewrite(text, inspection) catch e { panic("the text was read once, but now: {e}") }
}

fn rewrite(text: Str, inspection: Inspection) -> Text {
  separator = separator_of(text)
  var reader = csv.reader(text, separator), changes = List<csv.Change>()
  _header = next_row(edit reader)
  for flaw in inspection.flaws {
    row = next_row(edit reader) else panic("each flaw has a row")
    for print, finding in flaw.findings {
      column = leading_columns + print
      word = row.cells[column]
      if finding_named(word.lower_ascii()) == some(finding) { continue }

      // The cell as it was written may have spaces around the word.
      cell = reader.row[column].replace(word, spelled_like(word, finding))
      changes.push(:set(reader.row_number, column, cell))
    }
  }

  csv.with_changes(text, csv.Writer.for_programs(separator), changes)
}

fn spelled_like(model: Str, finding: Finding) -> Text {
  (initial, rest) = (finding.name[..1], if model.size == 1 { "" } else { finding.name[1..] })
  if model[0] is 'A'..='Z' { "{initial.upper_ascii()}{rest}" } else { "{initial}{rest}" }
}

fn read_rows(text: Str) -> List<Row> {
  var reader = csv.reader(text, separator_of(text)), rows = List<Row>()
  while next_row(edit reader) is some(row) { rows.push(row) }
  rows
}

// The header settles it, since names may be full of the other separators. If there's no header,
// the guess only decides which mistake is reported.
fn separator_of(text: Str) -> csv.Separator {
  for separator in separators {
    var reader = csv.reader(text, separator)
    first = next_row(edit reader) catch _ { continue }
    if first is some(row) and is_header(row.cells) { return separator }
  }

  csv.guess_separator(text)
}

// Passes over rows with nothing in them, which a spreadsheet writes as a line of separators.
fn next_row(edit reader: csv.Reader) -> Row? {
  while reader.next() {
    cells = reader.row.map(cell => tidy(cell))
    if cells.any(cell => not cell.is_empty()) { return Row { line: reader.line, cells } }
  }

  none
}

// Makes a cell one line that's safe to show on a terminal.
fn tidy(cell: Str) -> Text {
  if cell.bytes.all(byte => byte.is_letter()) { return cell }  // as nearly every finding is
  printf.replace_control_chars(unicode.words(cell).list().join(" "))
}

fn is_header(cells: [Text]) -> Bool {
  cells.size > leading_columns
    and cells[0].equals_no_case_ascii("flaw")
    and cells[1].equals_no_case_ascii("scene")
}

fn print_names(header: [Text]) -> List<Text> {
  if not is_header(header) { fail Mistake.bad_header }

  var seen = Set<Text>()
  for column in leading_columns..header.size {
    name = header[column]
    if name.is_empty() { fail Mistake.unnamed_print(column + 1) }
    if is_supposed_source_name(name) { fail Mistake.reserved_name(name) }
    if not seen.add(unicode.name_key(name)) { fail Mistake.repeated_print(name) }
  }

  copy header[leading_columns..]
}

fn findings_in(row: Row, prints: [Text]) -> List<Finding> {
  var findings = List<Finding>()
  for print, cell in row.cells[leading_columns..] {
    finding =
      finding_named(cell.lower_ascii()) else fail Mistake.bad_finding(row.line, prints[print], cell)
    findings.push(finding)
  }

  findings
}

// An empty cell is refused, since it could mean either absent or missing.
table finding_named(word: Str) -> Finding? {
  "physical" or "p" => :physical
  "copied" or "c"   => :copied
  "absent" or "a"   => :absent
  "missing" or "m"  => :missing
  else              => none
}
