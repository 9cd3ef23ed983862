// The scorecards: a CSV file with a column for each judge and a row for each entry.
part class_rows

import csv
import unicode
import ./cells { check_entry, clean, entry_key, is_blank, is_number, read_place }
import ./classes { Class, Panel }
import ./entry_names { EntryNames, is_key }
import ./header { Header }
import ./mistakes { Mistake, Problem }
import ./place_table { PlaceTable }
import ./simple_names { adds_name, is_one_cell, short_name_size }
import ./simple_places { SimplePlaces, spells }
import ./spelling
import ./tally { Place }

pub const max_judges = 1000  // Memory grows with the square of the judges.

pub const class_label = "Class"
pub const corner_label = "Entry"
pub const class_label_key = "class"  // the labels, as names are compared
pub const corner_key = "entry"
const sample_share = 16  // Room is made for a file's entries once one part in this many is read.
const spaces_allowed = csv.Leniency { trim_around_quotes: true }

// What's needed to compare the judges. The entries' names are only checked, and not kept.
pub type Scorecards =
  | without_classes(Contest)
  | with_classes(judges: List<Text>, classes: List<Class>)

// Entries that are all ranked together, by every one of these judges.
pub data Contest { judges: List<Text>, places: PlaceTable }
  where judges.size >= 2, places.judge_count == judges.size, places.entry_count >= 2

// Reads scorecards as they arrive, so that the whole file needn't be in memory.
pub type Parser {
  input_size: Size?,  // if it's known, until it has been used to make room
  bytes_read: Size = 0,
  lines_read: Size = 0,
  judges: List<Text> = [],  // This is empty until the header has been read.
  places: PlaceTable = PlaceTable.new(0),
  names: EntryNames = EntryNames.new(),
  simple_places: SimplePlaces = SimplePlaces.new(0),
  class_rows: ClassRows? = none,  // If there's a Class column, the entries go here instead.
}
  claim @judges.size <= max_judges
  claim @places.judge_count == @judges.size and @simple_places.judge_count == @judges.size

  // Whichever route reads it, no entry gets into the table without a key that no other has.
  claim @places.entry_count == @names.count and (@names.count == 0 or not @judges.is_empty())

  // Nor is any of them called "Entry", as a repeated header would be.
  claim @names.line_for("entry") is none

pub fn Parser.new(input_size: Size?) -> Parser { Parser { input_size } }

// Reads as many lines as it can, and returns how many bytes they took. Pass the rest again, with
// whatever follows it. It leaves a line that's too near the end to read quickly. It also leaves one
// that has a mistake, since only `finish` can tell whether all the rest is UTF-8.
pub fn Parser.read_lines(edit self, bytes: [u8]) -> Size {
  var at: Size = 0
  loop {
    if not @judges.is_empty() and @class_rows is none { at = @read_simple_rows(bytes, at) }
    end = at + (bytes[at..].find('\n') else break) + 1
    if end + simple_places.margin > bytes.size { break }
    text = bytes[at..end].utf8() else break
    @read_line(text) catch _ { break }
    at = end
  }

  @bytes_read += at
  @make_room()
  at
}

// Lists that grow by doubling would touch twice the memory, so guess how many entries are coming.
// The guess waits for a fair sample, since any part of the file may be nothing but empty rows.
fn Parser.make_room(edit self) {
  size = @input_size else return
  if @places.entry_count == 0 or @bytes_read < size / sample_share { return }
  expected = @places.entry_count * (size / @bytes_read + 1)
  @places.reserve(expected + expected / 8)
  @names.reserve(expected)
  @input_size = none
}

// Reads entries for as long as they're written in the usual way, and returns where it stopped.
simd fn Parser.read_simple_rows(edit self, bytes: [u8], start: Size) -> Size {
  proved require not @judges.is_empty()

  var at = start
  while at + short_name_size <= bytes.size { at = @read_simple_row(bytes, at) else break }

  at
}

// Reads one entry, and returns where the next line begins.
inline fn Parser.read_simple_row(edit self, bytes: [u8], start: Size) -> Size? {
  proved require not @judges.is_empty()
  claim @judges == old @judges

  // A row that's left to the CSV reader changes nothing.
  claim if result is none {
    @places == old @places and @names == old @names and @lines_read == old @lines_read
  }

  // Otherwise it's one line, whose first cell is a new name, and the rest are the entry's places.
  claim if result is some(next_line) {
    @places.extends(old @places)
      and @lines_read == old @lines_read + 1
      and any comma in start..next_line {
        is_one_cell(bytes[start..comma])
          and adds_name(@names, old @names, bytes[start..comma], @lines_read)
          and spells(
            bytes,
            comma,
            next_line,
            @judges.size,
            judge => @places.at(old @places.entry_count, judge),
          )
      }
  }

  window = bytes[start..][..short_name_size]
  short_size = simple_names.short_name_in(window)
  cell_size = short_size else try simple_names.first_cell_size(bytes[start..])
  next_line = try @simple_places.read(bytes, start + cell_size)
  is_new = if short_size is none {
    simple_names.add_name(bytes[start..][..cell_size], @lines_read + 1, edit @names)
  } else {
    simple_names.add_short_name(window, cell_size, @lines_read + 1, edit @names)
  }

  if not is_new { return none }
  @places.add_groups(@simple_places.groups)
  @lines_read += 1
  proof simple_places.same_places(
    bytes,
    start + cell_size,
    next_line,
    @judges.size,
    judge => place_table.lane_of(@simple_places.groups, judge),
    judge => @places.at(@places.entry_count - 1, judge),
  )
  next_line
}

// Reads all the rest of the input.
pub fn Parser.finish(take self, rest: [u8]) -> Scorecards {
  var text = rest.utf8()
    else fail Mistake { line: @lines_read + first_line_not_utf8(rest), problem: :not_utf8 }

  while text.find('\n') is some(end) {
    @read_line(text[..end + 1])
    text = text[end + 1..]
  }

  @read_line(text)
  if @judges.is_empty() { fail Mistake { line: none, problem: :no_header } }
  entry_count = if @class_rows is some(rows) { rows.names.count } else { @places.entry_count }
  if entry_count < 2 { fail Mistake { line: none, problem: :too_few_entries } }
  match take @class_rows {
    some(rows) => :with_classes(take @judges, take rows.classes)
    none => :without_classes(Contest { judges: take @judges, places: take @places })
  }
}

fn first_line_not_utf8(bytes: [u8]) -> Size {
  at = bytes.find_invalid_utf8() else panic("the caller found that it isn't UTF-8")
  bytes[..at].count(byte => byte == '\n') + 1
}

// Reads the next line, with its ending if it has one. A line with a mistake changes nothing.
fn Parser.read_line(edit self, text: Str) {
  // The CSV reader never sees a second line, so no quote can join it to this one.
  proved require every at in 0..text.size - 1 { text[at] != '\n' }

  // The CSV reader drops a byte-order mark at its start, which is the start of the line.
  strict = csv.repair(text, ',', spaces_allowed)
  var reader = csv.reader(strict, ',')
  line = @lines_read + 1
  {
    if reader.next() and not is_empty_row(reader.row) {
      if @judges.is_empty() {
        @read_header(reader.row)
      } else if edit @class_rows is some(rows) {
        rows.read_entry(@judges, reader.row, line)
      } else {
        @read_entry(reader.row, line)
      }
    }
  } catch e {
    match e {
      csv.ParseError(error) => fail Mistake { line, problem: :not_csv(error.kind) }
      Problem(problem) => fail Mistake { line, problem }
    }
  }

  @lines_read = line
}

fn Parser.read_header(edit self, row: [Text]) {
  proved require @judges.is_empty()

  Header { judges, has_classes } = Header.read(row)
  @judges = judges
  if has_classes { @class_rows = ClassRows {} }
  @places = PlaceTable.new(@judges.size)
  @simple_places = SimplePlaces.new(@judges.size)
}

fn Parser.read_entry(edit self, row: [Text], line: Size) {
  proved require not @judges.is_empty() and not row.is_empty()
  spec key_bytes = spelling.key(row[0]).bytes

  // A row is only taken if its name is new, and it has a place from every judge and no more.
  claim if succeeds {
    @names.adds(old @names, key_bytes, line) and @places.extends(old @places)
  }

  claim if succeeds {
    row.size == @judges.size + 1 and every judge in 0..@judges.size {
      is_number(unicode.trim(row[judge + 1]), @places.at(old @places.entry_count, judge))
    }
  }

  // A repeated entry is refused, with the line that it was first on.
  claim if is_key(key_bytes) and (old @names).line_for(key_bytes) is some(first) {
    fails Problem.repeated_entry(_, found) and found == first
  }

  claim if fails { @places == old @places and @names == old @names }

  key = entry_key(row[0])
  proof entry_names.text_has_no_separator(key)
  check_entry(@names, key, row, @judges.size)

  cells = row[1..]
  var places = List<Place>()
  places.reserve_exact(cells.size)
  for judge, cell in cells {
    invariant places.size == judge
      and every done, place in places { is_number(unicode.trim(cells[done]), place) }

    places.push(read_place(@judges[judge], cell))
  }

  @places.add_entry(places)
  _ = @names.add(key, line)
}

// A spreadsheet saves an empty row as a line of commas.
fn is_empty_row(row: [Text]) -> Bool { row.all(cell => is_blank(cell)) }
