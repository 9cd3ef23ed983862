// The rules for the first row of the scorecards, which names the judges.
import unicode
import ./cells { clean }
import ./mistakes { Problem }
import ./scorecards { class_label_key, class_label, corner_label, max_judges }
import ./spelling

pub data Header { judges: List<Text>, has_classes: Bool }

// The label in the corner keeps a first entry from being taken for a missing header.
pub fn Header.read(row: [Text]) -> Header {
  claim if succeeds { 2 <= result.judges.size <= max_judges }

  has_classes = is_label(row[0], class_label)
  corner = if has_classes { 1 } else { 0 }
  if row.size <= corner or not is_label(row[corner], corner_label) { fail Problem.no_header }
  Header { judges: read_judges(row[corner + 1..], first_column: corner + 2), has_classes }
}

fn is_label(cell: Str, label: Str) -> Bool { unicode.trim(cell).equals_no_case_ascii(label) }

// Columns are numbered from 1, as a message gives them.
fn read_judges(names: [Text], first_column: Size) -> List<Text> {
  if names.size < 2 { fail Problem.too_few_judges }
  if names.size > max_judges { fail Problem.too_many_judges(names.size) }

  judges = names.map(name => clean(name))
  var typed = Set<Text>(), shown = Set<Text>()
  for index, name in judges {
    key = spelling.key(names[index])
    if key.is_empty() { fail Problem.unnamed_judge(first_column + index) }
    if key == class_label_key { fail Problem.misplaced_classes }

    // Control characters are all shown alike, and a report has to tell its judges apart.
    if not typed.add(key) or not shown.add(spelling.key(name)) { fail Problem.repeated_judge(name) }
  }

  judges
}
