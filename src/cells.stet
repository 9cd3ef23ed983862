// The rules for the cells of an entry's row, which are the same with or without classes.
import printf
import unicode
import ./entry_names { EntryNames }
import ./mistakes { Problem }
import ./scorecards { corner_key }
import ./spelling
import ./tally { Place }

// Returns what an entry's name is compared by, unless no entry may have that name.
pub fn entry_key(name: Str) -> Text {
  key = spelling.key(name)
  if key.is_empty() { fail Problem.unnamed_entry }
  if key == corner_key { fail Problem.repeated_header }
  key
}

// Refuses a repeated entry, and then one with too many or too few cells. These begin with its name.
pub inline fn check_entry(names: EntryNames, key: Str, cells: [Text], judge_count: Size) {
  if names.line_of(key) is some(first) { fail Problem.repeated_entry(clean(cells[0]), first) }

  place_count = cells.size - 1
  if place_count != judge_count { fail Problem.wrong_place_count(place_count, judge_count) }
}

pub fn read_place(judge: Str, cell: Str) -> Place {
  claim if succeeds { is_number(unicode.trim(cell), result) }

  digits = unicode.trim(cell)
  if digits.is_empty() { fail Problem.missing_place(judge) }
  to_place(digits) else fail Problem.bad_place(judge, clean(cell))
}

fn to_place(digits: Str) -> Place? { Place.of(try digits.parse_digits(10)) }

pub spec fn is_number(digits: [u8], number: Int) -> Bool {
  digits.size > 0
    and (every byte in digits { '0' <= byte <= '9' })
    and number == value_of_digits(digits, 10)
}

pub fn is_blank(cell: Str) -> Bool { unicode.trim(cell).is_empty() }

// Trims a cell, and makes it safe to print on a terminal.
pub fn clean(cell: Str) -> Text { printf.replace_control_chars(unicode.trim(cell)) }
