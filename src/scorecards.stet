// The scorecards: a CSV file with a column for each judge and a row for each entry.
import csv
import printf
import unicode
import ./counting { Rankings }
import ./tally { Place }

const corner_label = "Entry"

pub data Show { judges: List<Text>, entries: List<Text>, rankings: Rankings }
  where judges.size >= 2,
    entries.size >= 2,
    rankings.size == judges.size,
    rankings[0].size == entries.size

pub data Mistake { line: Size?, problem: Problem }

pub type Problem =
  | not_utf8
  | not_csv(csv.ErrorKind)
  | no_header
  | too_few_judges
  | unnamed_judge(column: Size)
  | repeated_judge(Text)
  | too_few_entries
  | unnamed_entry
  | repeated_entry(Text, first_line: Size)
  | wrong_place_count(found: Size, judges: Size)
  | missing_place(judge: Text)
  | bad_place(judge: Text, cell: Text)

pub fn Mistake.message(self) -> Text {
  reason = match @problem {
    :not_utf8 => "this isn't UTF-8 text. Save the scorecards as CSV in UTF-8"
    :not_csv(kind) => "{kind.message()}"
    :no_header =>
      "the first row must be \"{corner_label}\" and the judges' names, with commas between"
    :too_few_judges => "it takes at least two judges to compare"
    :unnamed_judge(column) => "the judge in column {column} has no name"
    :repeated_judge(name) => "two judges are called \"{name}\""
    :too_few_entries => "it takes at least two entries to compare rankings"
    :unnamed_entry => "the entry has no name"
    :repeated_entry(name, first_line) => "the entry \"{name}\" is also on line {first_line}"
    :wrong_place_count(found, judges) => "found {found.with_noun("place")} for {judges} judges"
    :missing_place(judge) => "{judge} gave this entry no place"
    :bad_place(judge, cell) => {
      last_place = Int(i32.max_value()).with_commas()
      "{judge}'s place is \"{cell}\", but must be a whole number from 1 to {last_place}"
    }
  }

  if @line is some(line) { "line {line}: {reason}" } else { reason }
}

pub fn parse(bytes: [u8]) -> Show {
  text = bytes.utf8() else fail Mistake { line: first_line_not_utf8(bytes), problem: :not_utf8 }
  var reader = csv.reader(text, ',')
  read_show(edit reader) catch e {
    match e {
      csv.ParseError(error) => fail Mistake { line: error.line, problem: :not_csv(error.kind) }
      Problem(problem) => fail Mistake { line: reader.line, problem }
      Mistake(mistake) => fail mistake
    }
  }
}

pub fn write(show: Show) -> Text {
  var sheet = csv.Writer.for_programs(',', line_ending: :lf)
  sheet.write_cell(corner_label)
  for judge in show.judges { sheet.write_cell(judge) }
  sheet.end_row()
  for entry, name in show.entries {
    sheet.write_cell(name)
    for places in show.rankings { sheet.write_cell("{places[entry]}") }
    sheet.end_row()
  }

  sheet.take_text()
}

fn first_line_not_utf8(bytes: [u8]) -> Size? {
  index = try bytes.split('\n').list().find_where(line => line.utf8() is none)
  index + 1
}

fn read_show(edit reader: csv.Reader) -> Show {
  if not next_row(edit reader) { fail Mistake { line: none, problem: :no_header } }
  judges = read_judges(reader.row)

  var entries = List<Text>(), lines_by_entry = Map<Text, Size>()
  var rankings = List.filled(judges.size, List<Place>())
  while next_row(edit reader) {
    name = clean(reader.row[0])
    if name.is_empty() { fail Problem.unnamed_entry }
    key = unicode.name_key(reader.row[0])
    if lines_by_entry.get(key) is some(line) { fail Problem.repeated_entry(name, line) }
    lines_by_entry[key] = reader.line
    entries.push(name)

    cells = reader.row[1..]
    if cells.size != judges.size { fail Problem.wrong_place_count(cells.size, judges.size) }
    for judge, cell in cells { rankings[judge].push(read_place(judges[judge], cell)) }
  }

  if entries.size < 2 { fail Mistake { line: none, problem: :too_few_entries } }
  Show { judges, entries, rankings }
}

// A spreadsheet saves an empty row as a line of commas, which this skips.
fn next_row(edit reader: csv.Reader) -> Bool {
  while reader.next() {
    if reader.row.any(cell => not unicode.trim(cell).is_empty()) { return true }
  }

  false
}

// The label in the corner keeps a first entry from being taken for a missing header.
fn read_judges(header: [Text]) -> List<Text> {
  if not unicode.trim(header[0]).equals_no_case_ascii(corner_label) { fail Problem.no_header }
  judges = header[1..].map(cell => clean(cell))
  if judges.size < 2 { fail Problem.too_few_judges }

  var seen = Set<Text>()
  for index, name in judges {
    if name.is_empty() { fail Problem.unnamed_judge(index + 2) }
    if not seen.add(unicode.name_key(name)) { fail Problem.repeated_judge(name) }
  }

  judges
}

fn read_place(judge: Str, cell: Str) -> Place {
  digits = unicode.trim(cell)
  if digits.is_empty() { fail Problem.missing_place(judge) }
  to_place(digits) else fail Problem.bad_place(judge, clean(cell))
}

fn to_place(digits: Str) -> Place? { Place.of(try digits.parse_digits(10)) }

// Trims a cell, and makes it safe to print on a terminal.
fn clean(cell: Str) -> Text { printf.replace_control_chars(unicode.trim(cell)) }
