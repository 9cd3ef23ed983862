// Reads the entries of scorecards that have a Class column.
part of scorecards

type ClassRows {
  classes: List<Class> = [],             // in order of first appearance
  first_lines: Map<Text, Size> = Map(),  // by the classes' keys, in the same order
  names: EntryNames = EntryNames.new(),  // by `key_in_class`
}

// A row with a mistake changes nothing, not even by beginning a class, since it's read again.
fn ClassRows.read_entry(edit self, judges: [Text], row: [Text], line: Size) {
  if is_blank(row[0]) { fail Problem.no_class }
  if row.size < 2 { fail Problem.unnamed_entry }
  class_key = unicode.name_key(row[0])
  key = key_in_class(class_key, entry_key(row[1]))
  if @names.line_of(key) is some(first) { fail Problem.repeated_entry(clean(row[1]), first) }

  cells = row[2..]
  if cells.size != judges.size { fail Problem.wrong_place_count(cells.size, judges.size) }
  if @first_lines.position(class_key) is some(index) {
    edit class = @classes[index]
    class.add_entry(read_panel_places(judges, cells, class.panel, @first_lines.value_at(index)))
  } else {
    var class = Class.new(clean(row[0]), class_key, read_panel(cells))
    class.add_entry(read_panel_places(judges, cells, class.panel, line))
    @classes.push(class)
    @first_lines[class_key] = line
  }

  _ = @names.add(key, line)
}

// No cell holds a line break, so no other class and entry make the same key.
fn key_in_class(class_key: Str, key: Str) -> Text { "{class_key}\n{key}" }

// Returns the judges who placed a class's first entry.
fn read_panel(cells: [Text]) -> Panel {
  var panel = List<Size>()
  for judge, cell in cells {
    if not is_blank(cell) { panel.push(judge) }
  }

  if panel.is_empty() { fail Problem.unplaced_entry }
  panel
}

// Returns a place from each judge on the panel. Everyone else has to leave their cell blank.
fn read_panel_places(judges: [Text], cells: [Text], panel: Panel, first_line: Size) -> List<Place> {
  var places = List<Place>()
  for judge, cell in cells {
    if panel.get(places.size) == judge {
      places.push(read_place(judges[judge], cell))
    } else if not is_blank(cell) {
      fail Problem.not_on_panel(judges[judge], first_line)
    }
  }

  places
}
