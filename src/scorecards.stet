// The scorecards: a CSV file with a column for each judge and a row for each entry. This is what
// they hold once ./parser has read them.
import ./classes { Class }
import ./place_table { PlaceTable }

pub const max_judges = 1000  // Memory grows with the square of the judges.

pub const class_label = "Class"
pub const corner_label = "Entry"
pub const class_label_key = "class"  // the labels, as names are compared
pub const corner_key = "entry"

// What's needed to compare the judges. The entries' names are only checked, and not kept.
pub type Scorecards =
  | without_classes(Contest)
  | with_classes(judges: List<Text>, classes: List<Class>)

// Entries that are all ranked together, by every one of these judges.
pub data Contest { judges: List<Text>, places: PlaceTable }
  where judges.size >= 2, places.judge_count == judges.size, places.entry_count >= 2
