// The scorecards: a CSV file with a column for each judge and a row for each entry.
import csv
import masks
import printf
import unicode
import ./entry_names { EntryNames }
import ./place_table { PlaceTable, Rankings }
import ./simple_places { SimplePlaces }
import ./tally { Place }

const corner_label = "Entry"
const byte_order_mark = "\u{feff}"
const ends_bare_cell = ascii_set(",\"\r\n")
const ends_quoted_cell = ascii_set("\"\r\n")
const short_name_size = 32

pub data Show { judges: List<Text>, entries: List<Text>, rankings: Rankings }
  where judges.size >= 2,
    entries.size >= 2,
    rankings.size == judges.size,
    rankings[0].size == entries.size

// What's needed to compare the judges. The entries' names are only checked, and not kept.
pub data Scorecards { judges: List<Text>, places: PlaceTable }
  where judges.size >= 2, places.judge_count == judges.size, places.entry_count >= 2

pub data Mistake { line: Size?, problem: Problem }

pub type Problem =
  | not_utf8
  | not_csv(csv.ErrorKind)
  | no_header
  | too_few_judges
  | unnamed_judge(column: Size)
  | repeated_judge(Text)
  | too_few_entries
  | unnamed_entry
  | repeated_entry(Text, first_line: Size)
  | wrong_place_count(found: Size, judges: Size)
  | missing_place(judge: Text)
  | bad_place(judge: Text, cell: Text)

pub fn Mistake.message(self) -> Text {
  reason = match @problem {
    :not_utf8 => "this isn't UTF-8 text. Save the scorecards as CSV in UTF-8"
    :not_csv(kind) => "{kind.message()}"
    :no_header =>
      "the first row must be \"{corner_label}\" and the judges' names, with commas between"
    :too_few_judges => "it takes at least two judges to compare"
    :unnamed_judge(column) => "the judge in column {column} has no name"
    :repeated_judge(name) => "two judges are called \"{name}\""
    :too_few_entries => "it takes at least two entries to compare rankings"
    :unnamed_entry => "the entry has no name"
    :repeated_entry(name, first_line) => "the entry \"{name}\" is also on line {first_line}"
    :wrong_place_count(found, judges) => "found {found.with_noun("place")} for {judges} judges"
    :missing_place(judge) => "{judge} gave this entry no place"
    :bad_place(judge, cell) => {
      last_place = Int(i32.max_value()).with_commas()
      "{judge}'s place is \"{cell}\", but must be a whole number from 1 to {last_place}"
    }
  }

  if @line is some(line) { "line {line}: {reason}" } else { reason }
}

pub fn write(show: Show) -> Text {
  var sheet = csv.Writer.for_programs(',', line_ending: :lf)
  sheet.write_cell(corner_label)
  for judge in show.judges { sheet.write_cell(judge) }
  sheet.end_row()
  for entry, name in show.entries {
    sheet.write_cell(name)
    for places in show.rankings { sheet.write_cell("{places[entry]}") }
    sheet.end_row()
  }

  sheet.take_text()
}

// Reads scorecards as they arrive, so that the whole file needn't be in memory.
pub type Parser {
  input_size: Size?,  // if it's known, until it has been used to make room
  lines_read: Size = 0,
  judges: List<Text> = [],  // This is empty until the header has been read.
  places: PlaceTable = PlaceTable.new(0),
  names: EntryNames = EntryNames.new(),
  simple_places: SimplePlaces = SimplePlaces.new(0),
}

pub fn Parser.new(input_size: Size?) -> Parser { Parser { input_size } }

// Reads as many lines as it can, and returns how many bytes they took. Pass the rest again, with
// whatever follows it. It leaves a line that's too near the end to read quickly. It also leaves one
// that has a mistake or ends inside quotes, since only `finish` can tell what those come to.
pub fn Parser.read_lines(edit self, bytes: [u8]) -> Size {
  var at: Size = 0
  loop {
    if not @judges.is_empty() { at = @read_simple_rows(bytes, at) }
    end = at + (bytes[at..].find('\n') else break) + 1
    if end + simple_places.margin > bytes.size { break }
    text = bytes[at..end].utf8() else break
    @read_rows(text) catch _ { break }
    @lines_read += 1
    at = end
  }

  // Lists that grow by doubling would touch twice the memory, so guess how many entries are coming.
  if @places.entry_count > 0 and @input_size.take() is some(size) {
    expected = @places.entry_count * (size / at + 1)
    @places.reserve(expected + expected / 8)
    @names.reserve(expected)
  }

  at
}

// Reads entries for as long as they're written in the usual way, and returns where it stopped.
simd fn Parser.read_simple_rows(edit self, bytes: [u8], start: Size) -> Size {
  var at = start
  while at + short_name_size <= bytes.size {
    window = bytes[at..][..short_name_size]
    short_size = masks.bitmask_x32(k => not is_simple(window[k])).trailing_zeros()
    is_short_and_simple = 0 < short_size < short_name_size
      and window[short_size] == ','
      and window[0] != ' '
      and window[short_size - 1] != ' '
    cell_size = if is_short_and_simple {
      short_size
    } else {
      first_cell_size(bytes[at..]) else break
    }

    next_line = @simple_places.read(bytes, at + cell_size) else break
    if is_short_and_simple {
      var key = [u8(0); short_name_size]
      for k in 0..short_name_size { key[k] = window[k].lower_ascii() }
      if not @names.add(key[..short_size], @lines_read + 1) { break }
    } else if not @add_name(bytes[at..][..cell_size]) {
      break
    }

    @places.add_groups(@simple_places.groups)
    @lines_read += 1
    at = next_line
  }

  at
}

// True for printable ASCII that means nothing in CSV.
inline fn is_simple(byte: u8) -> Bool { (byte -% ' ' < 95) & (byte != ',') & (byte != '"') }

// Returns none unless a comma follows the cell, and it has no line break or quote inside it.
fn first_cell_size(line: [u8]) -> Size? {
  var size = try line.find_in(ends_bare_cell)
  if line[0] == '"' {
    size = 2 + (try line[1..].find_in(ends_quoted_cell))
    if line[size - 1] != '"' { return none }
  }

  if line.get(size) == ',' { size } else { none }
}

// Adds the name on the next line, unless there's anything wrong with it.
fn Parser.add_name(edit self, cell: [u8]) -> Bool {
  name = cell.trim_chars("\"").utf8() else return false
  not unicode.trim(name).is_empty() and @names.add(unicode.name_key(name), @lines_read + 1)
}

// Reads all the rest of the input.
pub fn Parser.finish(take self, rest: [u8]) -> Scorecards {
  text = rest.utf8()
    else fail Mistake { line: @lines_read + first_line_not_utf8(rest), problem: :not_utf8 }

  @read_rows(text)
  if @judges.is_empty() { fail Mistake { line: none, problem: :no_header } }
  if @places.entry_count < 2 { fail Mistake { line: none, problem: :too_few_entries } }
  Scorecards { judges: take @judges, places: take @places }
}

fn first_line_not_utf8(bytes: [u8]) -> Size {
  at = bytes.find_invalid_utf8() else panic("the caller found that it isn't UTF-8")
  bytes[..at].count(byte => byte == '\n') + 1
}

// Reads the text that follows the lines read so far. A row with a mistake changes nothing.
fn Parser.read_rows(edit self, text: Str) {
  // The CSV reader drops a byte-order mark at its start, so give it a spare one after line 1.
  marked = if @lines_read > 0 and text.starts_with(byte_order_mark) {
    byte_order_mark + text
  } else {
    none
  }

  var reader = csv.reader(if marked is some(longer) { longer } else { text }, ',')
  {
    while next_row(edit reader) {
      if @judges.is_empty() {
        @read_header(reader.row)
      } else {
        @read_entry(reader.row, @lines_read + reader.line)
      }
    }
  } catch e {
    match e {
      csv.ParseError(error) => fail Mistake {
        line: @lines_read + error.line,
        problem: :not_csv(error.kind),
      }
      Problem(problem) => fail Mistake { line: @lines_read + reader.line, problem }
    }
  }
}

fn Parser.read_header(edit self, row: [Text]) {
  @judges = read_judges(row)
  @places = PlaceTable.new(@judges.size)
  @simple_places = SimplePlaces.new(@judges.size)
}

fn Parser.read_entry(edit self, row: [Text], line: Size) {
  name = clean(row[0])
  if name.is_empty() { fail Problem.unnamed_entry }
  key = unicode.name_key(row[0])
  if @names.line_of(key) is some(first_line) { fail Problem.repeated_entry(name, first_line) }

  cells = row[1..]
  if cells.size != @judges.size { fail Problem.wrong_place_count(cells.size, @judges.size) }
  @places.add_entry(List.filled_by(cells.size, judge => read_place(@judges[judge], cells[judge])))
  _ = @names.add(key, line)
}

// A spreadsheet saves an empty row as a line of commas, which this skips.
fn next_row(edit reader: csv.Reader) -> Bool {
  while reader.next() {
    if reader.row.any(cell => not unicode.trim(cell).is_empty()) { return true }
  }

  false
}

// The label in the corner keeps a first entry from being taken for a missing header.
fn read_judges(header: [Text]) -> List<Text> {
  if not unicode.trim(header[0]).equals_no_case_ascii(corner_label) { fail Problem.no_header }
  judges = header[1..].map(cell => clean(cell))
  if judges.size < 2 { fail Problem.too_few_judges }

  var seen = Set<Text>()
  for index, name in judges {
    if name.is_empty() { fail Problem.unnamed_judge(index + 2) }
    if not seen.add(unicode.name_key(name)) { fail Problem.repeated_judge(name) }
  }

  judges
}

fn read_place(judge: Str, cell: Str) -> Place {
  digits = unicode.trim(cell)
  if digits.is_empty() { fail Problem.missing_place(judge) }
  to_place(digits) else fail Problem.bad_place(judge, clean(cell))
}

fn to_place(digits: Str) -> Place? { Place.of(try digits.parse_digits(10)) }

// Trims a cell, and makes it safe to print on a terminal.
fn clean(cell: Str) -> Text { printf.replace_control_chars(unicode.trim(cell)) }
