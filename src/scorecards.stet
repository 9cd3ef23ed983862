// The scorecards: a CSV file with a column for each judge and a row for each entry.
part class_rows

import csv
import masks
import unicode
import ./cells { check_entry, clean, entry_key, is_blank, is_number, read_place }
import ./classes { Class, Panel }
import ./entry_names { EntryNames, is_key }
import ./header { Header }
import ./mistakes { Mistake, Problem }
import ./place_table { PlaceTable }
import ./simple_places { SimplePlaces, spells }
import ./spelling
import ./tally { Place }

pub const max_judges = 1000  // Memory grows with the square of the judges.

pub const class_label = "Class"
pub const corner_label = "Entry"
pub const class_label_key = "class"  // the labels, as names are compared
pub const corner_key = "entry"
const ends_bare_cell = ascii_set(",\"\r\n")
const ends_quoted_cell = ascii_set("\"\r\n")
const short_name_size = 32
const sample_share = 16  // Room is made for a file's entries once one part in this many is read.
const spaces_allowed = csv.Leniency { trim_around_quotes: true }

// What's needed to compare the judges. The entries' names are only checked, and not kept.
pub type Scorecards =
  | without_classes(Contest)
  | with_classes(judges: List<Text>, classes: List<Class>)

// Entries that are all ranked together, by every one of these judges.
pub data Contest { judges: List<Text>, places: PlaceTable }
  where judges.size >= 2, places.judge_count == judges.size, places.entry_count >= 2

// Reads scorecards as they arrive, so that the whole file needn't be in memory.
pub type Parser {
  input_size: Size?,  // if it's known, until it has been used to make room
  bytes_read: Size = 0,
  lines_read: Size = 0,
  judges: List<Text> = [],  // This is empty until the header has been read.
  places: PlaceTable = PlaceTable.new(0),
  names: EntryNames = EntryNames.new(),
  simple_places: SimplePlaces = SimplePlaces.new(0),
  class_rows: ClassRows? = none,  // If there's a Class column, the entries go here instead.
}
  claim @judges.size <= max_judges
  claim @places.judge_count == @judges.size and @simple_places.judge_count == @judges.size

  // Whichever route reads it, no entry gets into the table without a key that no other has.
  claim @places.entry_count == @names.count and (@names.count == 0 or not @judges.is_empty())

  // Nor is any of them called "Entry", as a repeated header would be.
  claim @names.line_for("entry") is none

pub fn Parser.new(input_size: Size?) -> Parser { Parser { input_size } }

// Reads as many lines as it can, and returns how many bytes they took. Pass the rest again, with
// whatever follows it. It leaves a line that's too near the end to read quickly. It also leaves one
// that has a mistake, since only `finish` can tell whether all the rest is UTF-8.
pub fn Parser.read_lines(edit self, bytes: [u8]) -> Size {
  var at: Size = 0
  loop {
    if not @judges.is_empty() and @class_rows is none { at = @read_simple_rows(bytes, at) }
    end = at + (bytes[at..].find('\n') else break) + 1
    if end + simple_places.margin > bytes.size { break }
    text = bytes[at..end].utf8() else break
    @read_line(text) catch _ { break }
    at = end
  }

  @bytes_read += at
  @make_room()
  at
}

// Lists that grow by doubling would touch twice the memory, so guess how many entries are coming.
// The guess waits for a fair sample, since any part of the file may be nothing but empty rows.
fn Parser.make_room(edit self) {
  size = @input_size else return
  if @places.entry_count == 0 or @bytes_read < size / sample_share { return }
  expected = @places.entry_count * (size / @bytes_read + 1)
  @places.reserve(expected + expected / 8)
  @names.reserve(expected)
  @input_size = none
}

// Reads entries for as long as they're written in the usual way, and returns where it stopped.
simd fn Parser.read_simple_rows(edit self, bytes: [u8], start: Size) -> Size {
  proved require not @judges.is_empty()

  var at = start
  while at + short_name_size <= bytes.size { at = @read_simple_row(bytes, at) else break }

  at
}

// Reads one entry, and returns where the next line begins.
inline fn Parser.read_simple_row(edit self, bytes: [u8], start: Size) -> Size? {
  proved require not @judges.is_empty()
  claim @judges == old @judges

  // A row that's left to the CSV reader changes nothing.
  claim if result is none {
    @places == old @places and @names == old @names and @lines_read == old @lines_read
  }

  // Otherwise it's one line, whose first cell is a new name, and the rest are the entry's places.
  claim if result is some(next_line) {
    @places.extends(old @places)
      and @lines_read == old @lines_read + 1
      and any comma in start..next_line {
        is_one_cell(bytes[start..comma])
          and adds_name(@names, old @names, bytes[start..comma], @lines_read)
          and spells(
            bytes,
            comma,
            next_line,
            @judges.size,
            judge => @places.at(old @places.entry_count, judge),
          )
      }
  }

  window = bytes[start..][..short_name_size]
  short_size = short_name_in(window)
  cell_size = short_size else try first_cell_size(bytes[start..])
  next_line = try @simple_places.read(bytes, start + cell_size)
  is_new = if short_size is none {
    add_name(bytes[start..][..cell_size], @lines_read + 1, edit @names)
  } else {
    add_short_name(window, cell_size, @lines_read + 1, edit @names)
  }

  if not is_new { return none }
  @places.add_groups(@simple_places.groups)
  @lines_read += 1
  proof simple_places.same_places(
    bytes,
    start + cell_size,
    next_line,
    @judges.size,
    judge => place_table.lane_of(@simple_places.groups, judge),
    judge => @places.at(@places.entry_count - 1, judge),
  )
  next_line
}

// True if it's on one line, and any comma is inside quotes, so that it can't swallow a place.
spec fn is_one_cell(cell: [u8]) -> Bool {
  is_quoted = cell.size >= 2 and cell[0] == '"' and cell[cell.size - 1] == '"'
  every k, byte in cell {
    byte != '\n'
      and byte != '\r'
      and if is_quoted {
        byte != '"' or k == 0 or k == cell.size - 1
      } else {
        byte != ',' and byte != '"'
      }
  }
}

// True if the cell's key has been added. A name of plain ASCII only needs to be put in lower case.
spec fn adds_name(names: EntryNames, earlier: EntryNames, cell: [u8], line: Int) -> Bool {
  any key: List<u8> {
    (is_short_key(key, cell) or is_full_key(key, cell)) and names.adds(earlier, key, line)
  }
}

spec fn is_short_key(key: [u8], cell: [u8]) -> Bool {
  is_tidy_ascii(cell)
    and key.size == cell.size
    and every k, byte in cell { key[k] == byte.lower_ascii() }
}

spec fn is_full_key(key: [u8], cell: [u8]) -> Bool {
  cell.size <= Size.max_items() and full_key(cell) is some(text) and text.bytes == key
}

spec fn is_tidy_ascii(cell: [u8]) -> Bool {
  cell.size > 0
    and cell[0] != ' '
    and cell[cell.size - 1] != ' '
    and (every byte in cell { is_simple(byte) })
    and every k in 1..cell.size { cell[k - 1] != ' ' or cell[k] != ' ' }
}

// Returns the size of the first cell, if it ends in the window and needs no tidying or decoding.
inline fn short_name_in(window: [u8]) -> Size? {
  require window.size == short_name_size
  claim if result is some(size) {
    size < short_name_size and window[size] == ',' and is_tidy_ascii(window[..size])
  }

  spaces = masks.bitmask_x32(k => window[k] == ' ')
  doubled_spaces = spaces & (spaces >> 1)
  size = masks.first_set_bit(masks.bitmask_x32(k => not is_simple(window[k])) | doubled_spaces)
  is_short_and_simple = 0 < size < short_name_size
    and window[size] == ','
    and window[0] != ' '
    and window[size - 1] != ' '
  if is_short_and_simple { size } else { none }
}

inline fn add_short_name(window: [u8], size: Size, line: Size, edit names: EntryNames) -> Bool {
  require window.size == short_name_size
  proved require size < short_name_size and is_tidy_ascii(window[..size])
  claim if result { adds_name(names, old names, window[..size], line) } else { names == old names }
  claim names.line_for("entry") == (old names).line_for("entry")

  var key = [u8(0); short_name_size]
  for k in 0..short_name_size { key[k] = window[k].lower_ascii() }
  key[..size] != corner_key.bytes and names.add(key[..size], line)
}

// True for printable ASCII that means nothing in CSV.
inline fn is_simple(byte: u8) -> Bool { (byte -% ' ' < 95) & (byte != ',') & (byte != '"') }

// Returns none unless a comma follows the cell, and it has no line break or quote inside it.
fn first_cell_size(line: [u8]) -> Size? {
  claim if result is some(size) {
    size < line.size and line[size] == ',' and is_one_cell(line[..size])
  }

  var size = try line.find_in(ends_bare_cell)
  if line[0] == '"' {
    size = 2 + (try line[1..].find_in(ends_quoted_cell))
    if line[size - 1] != '"' { return none }
  }

  if line.get(size) == ',' { size } else { none }
}

// Adds the name, unless there's anything wrong with it.
fn add_name(cell: [u8], line: Size, edit names: EntryNames) -> Bool {
  claim if result { adds_name(names, old names, cell, line) } else { names == old names }
  claim names.line_for("entry") == (old names).line_for("entry")

  key = full_key(cell) else return false
  proof entry_names.text_has_no_separator(key)
  key != corner_key and names.add(key, line)
}

fn full_key(cell: [u8]) -> Text? {
  key = spelling.key(try cell.trim_chars("\"").utf8())
  if key.is_empty() { none } else { key }
}

// Reads all the rest of the input.
pub fn Parser.finish(take self, rest: [u8]) -> Scorecards {
  var text = rest.utf8()
    else fail Mistake { line: @lines_read + first_line_not_utf8(rest), problem: :not_utf8 }

  while text.find('\n') is some(end) {
    @read_line(text[..end + 1])
    text = text[end + 1..]
  }

  @read_line(text)
  if @judges.is_empty() { fail Mistake { line: none, problem: :no_header } }
  entry_count = if @class_rows is some(rows) { rows.names.count } else { @places.entry_count }
  if entry_count < 2 { fail Mistake { line: none, problem: :too_few_entries } }
  match take @class_rows {
    some(rows) => :with_classes(take @judges, take rows.classes)
    none => :without_classes(Contest { judges: take @judges, places: take @places })
  }
}

fn first_line_not_utf8(bytes: [u8]) -> Size {
  at = bytes.find_invalid_utf8() else panic("the caller found that it isn't UTF-8")
  bytes[..at].count(byte => byte == '\n') + 1
}

// Reads the next line, with its ending if it has one. A line with a mistake changes nothing.
fn Parser.read_line(edit self, text: Str) {
  // The CSV reader never sees a second line, so no quote can join it to this one.
  proved require every at in 0..text.size - 1 { text[at] != '\n' }

  // The CSV reader drops a byte-order mark at its start, which is the start of the line.
  strict = csv.repair(text, ',', spaces_allowed)
  var reader = csv.reader(strict, ',')
  line = @lines_read + 1
  {
    if reader.next() and not is_empty_row(reader.row) {
      if @judges.is_empty() {
        @read_header(reader.row)
      } else if edit @class_rows is some(rows) {
        rows.read_entry(@judges, reader.row, line)
      } else {
        @read_entry(reader.row, line)
      }
    }
  } catch e {
    match e {
      csv.ParseError(error) => fail Mistake { line, problem: :not_csv(error.kind) }
      Problem(problem) => fail Mistake { line, problem }
    }
  }

  @lines_read = line
}

fn Parser.read_header(edit self, row: [Text]) {
  proved require @judges.is_empty()

  Header { judges, has_classes } = Header.read(row)
  @judges = judges
  if has_classes { @class_rows = ClassRows {} }
  @places = PlaceTable.new(@judges.size)
  @simple_places = SimplePlaces.new(@judges.size)
}

fn Parser.read_entry(edit self, row: [Text], line: Size) {
  proved require not @judges.is_empty() and not row.is_empty()
  spec key_bytes = spelling.key(row[0]).bytes

  // A row is only taken if its name is new, and it has a place from every judge and no more.
  claim if succeeds {
    @names.adds(old @names, key_bytes, line) and @places.extends(old @places)
  }

  claim if succeeds {
    row.size == @judges.size + 1 and every judge in 0..@judges.size {
      is_number(unicode.trim(row[judge + 1]), @places.at(old @places.entry_count, judge))
    }
  }

  // A repeated entry is refused, with the line that it was first on.
  claim if is_key(key_bytes) and (old @names).line_for(key_bytes) is some(first) {
    fails Problem.repeated_entry(_, found) and found == first
  }

  claim if fails { @places == old @places and @names == old @names }

  key = entry_key(row[0])
  proof entry_names.text_has_no_separator(key)
  check_entry(@names, key, row, @judges.size)

  cells = row[1..]
  var places = List<Place>()
  places.reserve_exact(cells.size)
  for judge, cell in cells {
    invariant places.size == judge
      and every done, place in places { is_number(unicode.trim(cells[done]), place) }

    places.push(read_place(@judges[judge], cell))
  }

  @places.add_entry(places)
  _ = @names.add(key, line)
}

// A spreadsheet saves an empty row as a line of commas.
fn is_empty_row(row: [Text]) -> Bool { row.all(cell => is_blank(cell)) }
