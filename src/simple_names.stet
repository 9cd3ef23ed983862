// Reads the name that a row begins with, for the SIMD route. A short name of plain ASCII is checked
// and put in lower case a vector at a time. A cell with a quote or a line break inside it, or a
// name that's wrong, is left to the CSV reader.
part proofs/simple_names

import masks
import ./entry_names { EntryNames }
import ./scorecards { corner_key }
import ./spelling

pub const short_name_size = 32

const ends_bare_cell = ascii_set(",\"\r\n")
const ends_quoted_cell = ascii_set("\"\r\n")

// True if it's on one line, and any comma is inside quotes, so that it can't swallow a place.
pub spec fn is_one_cell(cell: [u8]) -> Bool {
  is_quoted = cell.size >= 2 and cell[0] == '"' and cell[cell.size - 1] == '"'
  every k, byte in cell {
    byte != '\n'
      and byte != '\r'
      and if is_quoted {
        byte != '"' or k == 0 or k == cell.size - 1
      } else {
        byte != ',' and byte != '"'
      }
  }
}

// True if the cell's key has been added. A name of plain ASCII only needs to be put in lower case.
pub spec fn adds_name(names: EntryNames, earlier: EntryNames, cell: [u8], line: Int) -> Bool {
  any key: List<u8> {
    (is_short_key(key, cell) or is_full_key(key, cell)) and names.adds(earlier, key, line)
  }
}

// Returns the size of the first cell, if it ends in the window and needs no tidying or decoding.
pub inline fn short_name_in(window: [u8]) -> Size? {
  require window.size == short_name_size
  claim if result is some(size) {
    size < short_name_size and window[size] == ',' and is_tidy_ascii(window[..size])
  }

  spaces = masks.bitmask_x32(k => window[k] == ' ')
  doubled_spaces = spaces & (spaces >> 1)
  size = masks.first_set_bit(masks.bitmask_x32(k => not is_simple(window[k])) | doubled_spaces)
  is_short_and_simple = 0 < size < short_name_size
    and window[size] == ','
    and window[0] != ' '
    and window[size - 1] != ' '
  if is_short_and_simple { size } else { none }
}

pub inline fn add_short_name(window: [u8], size: Size, line: Size, edit names: EntryNames) -> Bool {
  require window.size == short_name_size
  proved require size < short_name_size and is_tidy_ascii(window[..size])
  claim if result { adds_name(names, old names, window[..size], line) } else { names == old names }
  claim names.line_for("entry") == (old names).line_for("entry")

  var key = [u8(0); short_name_size]
  for k in 0..short_name_size { key[k] = window[k].lower_ascii() }
  key[..size] != corner_key.bytes and names.add(key[..size], line)
}

// True for printable ASCII that means nothing in CSV.
inline fn is_simple(byte: u8) -> Bool { (byte -% ' ' < 95) & (byte != ',') & (byte != '"') }

// Returns none unless a comma follows the cell, and it has no line break or quote inside it.
pub fn first_cell_size(line: [u8]) -> Size? {
  claim if result is some(size) {
    size < line.size and line[size] == ',' and is_one_cell(line[..size])
  }

  var size = try line.find_in(ends_bare_cell)
  if line[0] == '"' {
    size = 2 + (try line[1..].find_in(ends_quoted_cell))
    if line[size - 1] != '"' { return none }
  }

  if line.get(size) == ',' { size } else { none }
}

// Adds the name, unless there's anything wrong with it.
pub fn add_name(cell: [u8], line: Size, edit names: EntryNames) -> Bool {
  claim if result { adds_name(names, old names, cell, line) } else { names == old names }
  claim names.line_for("entry") == (old names).line_for("entry")

  key = full_key(cell) else return false
  proof entry_names.text_has_no_separator(key)
  key != corner_key and names.add(key, line)
}

fn full_key(cell: [u8]) -> Text? {
  key = spelling.key(try cell.trim_chars("\"").utf8())
  if key.is_empty() { none } else { key }
}
