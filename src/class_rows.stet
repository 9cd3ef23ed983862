// Reads the entries of scorecards that have a Class column.
import unicode
import ./cells { check_entry, clean, entry_key, is_blank, is_number, read_place }
import ./classes { Class, Panel }
import ./entry_names { EntryNames }
import ./mistakes { Problem }
import ./scorecards { Scorecards }
import ./spelling
import ./tally { Place }

pub type ClassRows {
  pub readonly judges: List<Text>,
  classes: List<Class> = [],             // in order of first appearance
  first_lines: Map<Text, Size> = Map(),  // by the classes' keys, in the same order
  names: EntryNames = EntryNames.new(),  // by `key_in_class`
}
  claim @first_lines.size == @classes.size
    and every index, class in @classes { @first_lines.key_at(index) == class.key }

pub fn ClassRows.new(take judges: List<Text>) -> ClassRows { ClassRows { judges } }

pub fn ClassRows.entry_count(self) -> Size { @names.count }

pub fn ClassRows.into_scorecards(take self) -> Scorecards {
  :with_classes(take @judges, take @classes)
}

pub fn ClassRows.read_entry(edit self, row: [Text], line: Size) {
  claim @judges == old @judges

  // A row with a mistake changes nothing, not even by beginning a class, since it's read again.
  claim if fails { identical(self, old self) }

  // A row is only taken if its name is new to its class, and isn't "Entry".
  claim if succeeds {
    row.size == @judges.size + 2
      and spelling.key(row[1]) != "entry"
      and @names.adds(
        old @names,
        key_in_class(spelling.key(row[0]), spelling.key(row[1])).bytes,
        line,
      )
  }

  claim if succeeds {
    adds_entry(@classes, old @classes, spelling.key(row[0]), row[2..])
  }

  class_key = spelling.key(row[0])
  if class_key.is_empty() { fail Problem.no_class }
  if row.size < 2 { fail Problem.unnamed_entry }
  key = key_in_class(class_key, entry_key(row[1]))
  proof entry_names.text_has_no_separator(key)
  check_entry(@names, key, row[1..], @judges.size)

  cells = row[2..]
  if @first_lines.position(class_key) is some(index) {
    edit class = @classes[index]
    class.add_entry(read_panel_places(@judges, cells, class.panel, @first_lines.value_at(index)))
  } else {
    var class = Class.new(clean(row[0]), class_key, read_panel(cells))
    class.add_entry(read_panel_places(@judges, cells, class.panel, line))
    @classes.push(class)
    @first_lines[class_key] = line
  }

  _ = @names.add(key, line)
}

// True if the class with this key has gained these cells as an entry, and no other has changed.
spec fn adds_entry(all: [Class], earlier: [Class], key: Str, cells: [Text]) -> Bool {
  any index, class in all {
    class.key == key
      and is_entry(cells, class.panel, seat => class.places.at(class.places.entry_count - 1, seat))
      and (every other, was in earlier {
        other == index or (was.key != key and all.get(other) == was)
      })
      and if earlier.get(index) is some(was) {
        all.size == earlier.size and class.extends(was)
      } else {
        all.size == earlier.size + 1 and class.places.entry_count == 1
      }
  }
}

// True if the panel's cells have these places, and all the others are blank.
spec fn is_entry(cells: [Text], panel: [Size], place_of: fn(Int) -> Int) -> Bool {
  (every judge, cell in cells { panel.has(judge) or is_blank(cell) })
    and every seat, judge in panel {
      cells.get(judge) is some(cell) and is_number(unicode.trim(cell), place_of(seat))
    }
}

// No cell holds a line break, so no other class and entry make the same key.
fn key_in_class(class_key: Str, key: Str) -> Text { "{class_key}\n{key}" }

// Returns the judges who placed a class's first entry.
fn read_panel(cells: [Text]) -> Panel {
  var panel = List<Size>()
  for judge, cell in cells {
    if not is_blank(cell) { panel.push(judge) }
  }

  if panel.is_empty() { fail Problem.unplaced_entry }
  panel
}

// Returns a place from each judge on the panel. Everyone else has to leave their cell blank.
fn read_panel_places(judges: [Text], cells: [Text], panel: Panel, first_line: Size) -> List<Place> {
  require every judge in panel { judge < cells.size }
  claim if succeeds {
    result.size == panel.size and is_entry(cells, panel, seat => result.get(seat) else 1)
  }

  var places = List<Place>()
  for judge, cell in cells {
    invariant if panel.get(places.size) is some(next) { next >= judge }
    invariant places.size <= panel.size and every seat, place in places {
      panel[seat] < judge and is_number(unicode.trim(cells[panel[seat]]), place)
    }

    if panel.get(places.size) == judge {
      places.push(read_place(judges[judge], cell))
    } else if not is_blank(cell) {
      fail Problem.not_on_panel(judges[judge], first_line)
    }
  }

  places
}
