// Reads the entries of scorecards that have no Class column. A row that's written in the usual way
// is read with SIMD, and any other comes from the CSV reader.
import unicode
import ./cells { check_entry, entry_key, is_number, read_place }
import ./entry_names { EntryNames, is_key }
import ./mistakes { Problem }
import ./place_table { PlaceTable }
import ./scorecards { Contest, Scorecards }
import ./simple_names { adds_name, is_one_cell, short_name_size }
import ./simple_places { SimplePlaces, spells }
import ./spelling
import ./tally { Place }

pub type ContestRows {
  pub readonly judges: List<Text>,
  places: PlaceTable,
  names: EntryNames = EntryNames.new(),
  simple_places: SimplePlaces,
}
  claim @places.judge_count == @judges.size and @simple_places.judge_count == @judges.size

  // Whichever route reads it, no entry gets into the table without a key that no other has.
  claim @places.entry_count == @names.count

  // Nor is any of them called "Entry", as a repeated header would be.
  claim @names.line_for("entry") is none

pub fn ContestRows.new(take judges: List<Text>) -> ContestRows {
  ContestRows {
    places: PlaceTable.new(judges.size),
    simple_places: SimplePlaces.new(judges.size),
    judges,
  }
}

pub fn ContestRows.entry_count(self) -> Size { @places.entry_count }

// Makes room for about this many entries in all.
pub fn ContestRows.reserve(edit self, expected: Size) {
  @places.reserve(expected + expected / 8)
  @names.reserve(expected)
}

pub fn ContestRows.into_scorecards(take self) -> Scorecards {
  :without_classes(Contest { judges: take @judges, places: take @places })
}

// Reads an entry from the cells that the CSV reader found.
pub fn ContestRows.read_entry(edit self, row: [Text], line: Size) {
  proved require not row.is_empty()
  spec key_bytes = spelling.key(row[0]).bytes

  // A row is only taken if its name is new, and it has a place from every judge and no more.
  claim if succeeds {
    @names.adds(old @names, key_bytes, line) and @places.extends(old @places)
  }

  claim if succeeds {
    row.size == @judges.size + 1 and every judge in 0..@judges.size {
      is_number(unicode.trim(row[judge + 1]), @places.at(old @places.entry_count, judge))
    }
  }

  // A repeated entry is refused, with the line that it was first on.
  claim if is_key(key_bytes) and (old @names).line_for(key_bytes) is some(first) {
    fails Problem.repeated_entry(_, found) and found == first
  }

  claim if fails { @places == old @places and @names == old @names }

  key = entry_key(row[0])
  proof entry_names.text_has_no_separator(key)
  check_entry(@names, key, row, @judges.size)

  cells = row[1..]
  var places = List<Place>()
  places.reserve_exact(cells.size)
  for judge, cell in cells {
    invariant places.size == judge
      and every done, place in places { is_number(unicode.trim(cells[done]), place) }

    places.push(read_place(@judges[judge], cell))
  }

  @places.add_entry(places)
  _ = @names.add(key, line)
}

// Reads entries for as long as they're written in the usual way, and returns where it stopped.
pub inline fn ContestRows.read_simple_rows(
  edit self,
  bytes: [u8],
  start: Size,
  edit lines_read: Size,
) -> Size {
  var at = start
  while at + short_name_size <= bytes.size {
    at = @read_simple_row(bytes, at, edit lines_read) else break
  }

  at
}

// Reads one entry, and returns where the next line begins.
inline fn ContestRows.read_simple_row(
  edit self,
  bytes: [u8],
  start: Size,
  edit lines_read: Size,
) -> Size? {
  claim @judges == old @judges

  // A row that's left to the CSV reader changes nothing.
  claim if result is none {
    @places == old @places and @names == old @names and lines_read == old lines_read
  }

  // Otherwise it's one line, whose first cell is a new name, and the rest are the entry's places.
  claim if result is some(next_line) {
    @places.extends(old @places)
      and lines_read == old lines_read + 1
      and any comma in start..next_line {
        is_one_cell(bytes[start..comma])
          and adds_name(@names, old @names, bytes[start..comma], lines_read)
          and spells(
            bytes,
            comma,
            next_line,
            @judges.size,
            judge => @places.at(old @places.entry_count, judge),
          )
      }
  }

  window = bytes[start..][..short_name_size]
  short_size = simple_names.short_name_in(window)
  cell_size = short_size else try simple_names.first_cell_size(bytes[start..])
  next_line = try @simple_places.read(bytes, start + cell_size)
  is_new = if short_size is none {
    simple_names.add_name(bytes[start..][..cell_size], lines_read + 1, edit @names)
  } else {
    simple_names.add_short_name(window, cell_size, lines_read + 1, edit @names)
  }

  if not is_new { return none }
  @places.add_groups(@simple_places.groups)
  lines_read += 1
  proof simple_places.same_places(
    bytes,
    start + cell_size,
    next_line,
    @judges.size,
    judge => place_table.lane_of(@simple_places.groups, judge),
    judge => @places.at(@places.entry_count - 1, judge),
  )
  next_line
}
