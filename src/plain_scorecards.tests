// The plain way to read scorecards: the whole text at once, a cell at a time. It shares no code
// with the program's reader, which the tests hold to it.
import csv
import printf
import unicode
import ./invented { Show }
import ./mistakes { Mistake, Problem }
import ./tally { Outcome, Place, Tally }

const corner_label = "Entry"

const invisibles: List<Text> = [
  "\u{ad}",
  "\u{200b}",
  "\u{200e}",
  "\u{200f}",
  "\u{2060}",
  "\u{feff}",
]

pub type AnyShow = without_classes(Show) | with_classes(ClassShow)
pub data ClassShow { judges: List<Text>, entries: List<ClassEntry> }
pub data ClassEntry { line: Size, class: Text, name: Text, places: List<Place?> }

pub fn parse(bytes: [u8]) -> AnyShow {
  text = bytes.utf8() else fail Mistake { line: first_line_not_utf8(bytes), problem: :not_utf8 }

  // The CSV reader drops the first line's byte-order mark.
  unmarked = text.replace("\n\u{feff}", "\n")
  strict =
    csv.repair(cut_after_unpaired_quote(unmarked), ',', csv.Leniency { trim_around_quotes: true })
  var reader = csv.reader(strict, ',')
  read_any_show(edit reader) catch e {
    match e {
      csv.ParseError(error) => fail Mistake { line: error.line, problem: :not_csv(error.kind) }
      Problem(problem) => fail Mistake { line: reader.line, problem }
      Mistake(mistake) => fail mistake
    }
  }
}

// Goes through every pair of rows in the file, without gathering them into classes.
pub fn ClassShow.count(self, a: Size, b: Size) -> Tally {
  var outcomes = List<Outcome>()
  for at, y in @entries {
    for x in @entries[..at] {
      if (x.places[a], y.places[a]) is (some(ax), some(ay))
          and (x.places[b], y.places[b]) is (some(bx), some(by))
          and are_same(x.class, y.class) {
        outcomes.push(tally.outcome((ax, ay), (bx, by)))
      }
    }
  }

  Tally {
    alike: outcomes.count(found => found is :alike),
    reversed: outcomes.count(found => found is :reversed),
    tied_by_first: outcomes.count(found => found is :tied_by_first),
    tied_by_second: outcomes.count(found => found is :tied_by_second),
    tied_by_both: outcomes.count(found => found is :tied_by_both),
  }
}

// A good line's quotes come in pairs. Nothing after any other line may close its quote.
fn cut_after_unpaired_quote(text: Str) -> Text {
  lines = text.split('\n').list()
  last = lines.find_where(line => line.count("\"") % 2 == 1) else return text
  lines[..last + 1].join("\n")
}

fn first_line_not_utf8(bytes: [u8]) -> Size? {
  index = try bytes.split('\n').list().find_where(line => line.utf8() is none)
  index + 1
}

fn read_any_show(edit reader: csv.Reader) -> AnyShow {
  if not next_row(edit reader) { fail Mistake { line: none, problem: :no_header } }
  if unicode.trim(reader.row[0]).lower_ascii() == "class" {
    :with_classes(read_class_show(edit reader))
  } else {
    :without_classes(read_show(edit reader))
  }
}

fn read_show(edit reader: csv.Reader) -> Show {
  judges = read_judges(reader.row, [corner_label])

  var entries = List<Text>(), lines_by_entry = Map<Text, Size>()
  var rankings = List.filled(judges.size, List<Place>())
  while next_row(edit reader) {
    name = clean(reader.row[0])
    if is_missing(reader.row[0]) { fail Problem.unnamed_entry }
    key = key_of(reader.row[0])
    if key == key_of(corner_label) { fail Problem.repeated_header }
    if lines_by_entry.get(key) is some(line) { fail Problem.repeated_entry(name, line) }
    lines_by_entry[key] = reader.line
    entries.push(name)

    cells = reader.row[1..]
    if cells.size != judges.size { fail Problem.wrong_place_count(cells.size, judges.size) }
    for judge, cell in cells { rankings[judge].push(read_place(judges[judge], cell)) }
  }

  if entries.size < 2 { fail Mistake { line: none, problem: :too_few_entries } }
  Show { judges, entries, rankings }
}

fn read_class_show(edit reader: csv.Reader) -> ClassShow {
  judges = read_judges(reader.row, ["Class", corner_label])

  var entries = List<ClassEntry>()
  while next_row(edit reader) {
    entries.push(read_class_entry(reader.row, reader.line, judges, entries))
  }

  if entries.size < 2 { fail Mistake { line: none, problem: :too_few_entries } }
  ClassShow { judges, entries }
}

fn read_class_entry(row: [Text], line: Size, judges: [Text], earlier: [ClassEntry]) -> ClassEntry {
  if is_missing(row[0]) { fail Problem.no_class }
  if row.size == 1 or is_missing(row[1]) { fail Problem.unnamed_entry }
  if are_same(row[1], corner_label) { fail Problem.repeated_header }
  rivals = earlier.filter(entry => are_same(entry.class, row[0]))
  for rival in rivals {
    if are_same(rival.name, row[1]) { fail Problem.repeated_entry(clean(row[1]), rival.line) }
  }

  cells = row[2..]
  if cells.size != judges.size { fail Problem.wrong_place_count(cells.size, judges.size) }
  var places = List<Place?>()
  for judge, cell in cells {
    var is_on_panel = not clean(cell).is_empty()
    if rivals.first() is some(first) {
      if is_on_panel and first.places[judge] is none {
        fail Problem.not_on_panel(judges[judge], first.line)
      }

      is_on_panel = first.places[judge] is not none
    }

    places.push(if is_on_panel { read_place(judges[judge], cell) } else { none })
  }

  if places.all(place => place is none) { fail Problem.unplaced_entry }
  ClassEntry { line, class: row[0], name: row[1], places }
}

fn are_same(name: Str, other: Str) -> Bool { key_of(name) == key_of(other) }

fn is_missing(name: Str) -> Bool { are_same(name, "") }

fn key_of(name: Str) -> Text {
  var visible: Text = name
  for invisible in invisibles { visible = visible.replace(invisible, "") }
  unicode.name_key(unicode.words(visible).join(" "))
}

// A spreadsheet saves an empty row as a line of commas, which this skips.
fn next_row(edit reader: csv.Reader) -> Bool {
  while reader.next() {
    if reader.row.any(cell => not unicode.trim(cell).is_empty()) { return true }
  }

  false
}

// The label in the corner keeps a first entry from being taken for a missing header.
fn read_judges(header: [Text], labels: [Text]) -> List<Text> {
  found = header.first_items(labels.size).map(cell => unicode.trim(cell).lower_ascii())
  if found != labels.map(label => label.lower_ascii()) { fail Problem.no_header }
  cells = header[labels.size..]
  judges = cells.map(cell => clean(cell))
  if judges.size < 2 { fail Problem.too_few_judges }
  if judges.size > 1000 { fail Problem.too_many_judges(judges.size) }

  var typed = Set<Text>(), shown = Set<Text>()
  for index, name in judges {
    if is_missing(cells[index]) { fail Problem.unnamed_judge(labels.size + index + 1) }
    if are_same(cells[index], "Class") { fail Problem.misplaced_classes }
    if not typed.add(key_of(cells[index])) { fail Problem.repeated_judge(name) }
    if not shown.add(key_of(name)) { fail Problem.repeated_judge(name) }
  }

  judges
}

fn read_place(judge: Str, cell: Str) -> Place {
  digits = unicode.trim(cell)
  if digits.is_empty() { fail Problem.missing_place(judge) }
  to_place(digits) else fail Problem.bad_place(judge, clean(cell))
}

fn to_place(digits: Str) -> Place? { Place.of(try digits.parse_digits(10)) }

// Trims a cell, and makes it safe to print on a terminal.
fn clean(cell: Str) -> Text { printf.replace_control_chars(unicode.trim(cell)) }
