// What can be wrong with scorecards, and how the organizers are told.
import csv
import ./scorecards { class_label, corner_label, max_judges }

pub data Mistake { line: Size?, problem: Problem }

pub type Problem =
  | not_utf8
  | not_csv(csv.ErrorKind)
  | no_header
  | too_few_judges
  | too_many_judges(found: Size)
  | unnamed_judge(column: Size)
  | misplaced_classes
  | repeated_judge(Text)
  | too_few_entries
  | no_class
  | unnamed_entry
  | repeated_header
  | repeated_entry(Text, first_line: Size)
  | wrong_place_count(found: Size, judges: Size)
  | unplaced_entry
  | missing_place(judge: Text)
  | not_on_panel(judge: Text, first_line: Size)
  | bad_place(judge: Text, cell: Text)

pub fn Mistake.message(self) -> Text {
  reason = match @problem {
    :not_utf8 => "this isn't UTF-8 text. Save the scorecards as CSV in UTF-8"
    :not_csv(:unclosed_quote) =>
      "a quote isn't closed on this line, and a cell can't hold a line break"
    :not_csv(kind) => "{kind.message()}"
    :no_header =>
      "the first row must be \"{corner_label}\" and the judges' names, with commas between"
    :too_few_judges => "it takes at least two judges to compare"
    :too_many_judges(found) =>
      "found {found.with_commas()} judges, but the most is {max_judges.with_commas()}. "
        + "Judges go across, and entries go down"
    :unnamed_judge(column) => "the judge in column {column} has no name"
    :misplaced_classes =>
      "a judge can't be called \"{class_label}\". Classes go in the first column."
    :repeated_judge(name) => "two judges are called \"{name}\""
    :too_few_entries => "it takes at least two entries to compare rankings"
    :no_class => "the entry has no class"
    :unnamed_entry => "the entry has no name"
    :repeated_header =>
      "an entry can't be called \"{corner_label}\". Is the first row repeated here?"
    :repeated_entry(name, first_line) => "the entry \"{name}\" is also on line {first_line}"
    :wrong_place_count(found, judges) => "found {found.with_noun("place")} for {judges} judges"
    :unplaced_entry => "nobody placed this entry"
    :missing_place(judge) => "{judge} gave this entry no place"
    :not_on_panel(judge, first_line) =>
      "{judge} placed this entry, but not the first of its class, on line {first_line}"
    :bad_place(judge, cell) => {
      last_place = Int(i32.max_value()).with_commas()
      "{judge}'s place is \"{cell}\", but must be a whole number from 1 to {last_place}"
    }
  }

  if @line is some(line) { "line {line}: {reason}" } else { reason }
}
