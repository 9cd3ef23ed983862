// Types the same names in many ways, in each place where names are compared. These tests know which
// name each spelling was made from, so what they expect owes nothing to the program or the plain
// reader.
import sim
import unicode
import ./one_class
import ./reading { read_cards, refusal }

// No two of these are the same name. The last one's space is near the end of the SIMD window.
const names: List<Text> = [
  "sweet peas",
  "sweetpeas",
  "sweet pea s",
  "sweet-peas",
  "zoë lee",
  "zoe lee",
  "kır",
  "kir",
  "k\u{200d}ir",
  "chrysanthemum-and-carnations 2",
]

// Unicode's white space, apart from the line endings.
const spaces = " \t\u{b}\u{c}\u{85}\u{a0}\u{1680}\u{2000}\u{2001}\u{2002}\u{2003}\u{2004}\u{2005}"
  + "\u{2006}\u{2007}\u{2008}\u{2009}\u{200a}\u{2028}\u{2029}\u{202f}\u{205f}\u{3000}"

const invisibles = "\u{ad}\u{200b}\u{200e}\u{200f}\u{2060}\u{feff}"

fn any_run(of: Str, size: Int) -> Text {
  List.filled_by(size, _ => "{sim.one_of(of.char_list())}").join("")
}

// Many spellings add only plain spaces, so that the SIMD reader can take them.
fn any_spelling(name: Str) -> Text {
  var letters = any_visible_spelling(name).char_list()
  for _ in 0..sim.one_of([0, 0, 1, 4]) {
    letters.insert(Sim.below(letters.size + 1), sim.one_of(invisibles.char_list()))
  }

  letters.map(letter => "{letter}").join("")
}

fn any_visible_spelling(name: Str) -> Text {
  kinds = sim.one_of([" ", spaces])
  var typed = any_run(kinds, sim.one_of([0, 0, 0, 2]))
  for letter in sim.one_of([unicode.nfc(name), unicode.nfd(name)]).chars {
    if letter == ' ' {
      typed.add(any_run(kinds, 1 + Sim.below(3)))
    } else {
      // The capital of ı is I, which is also that of i.
      typed.push_char(
        if letter == 'ı' or Sim.below(2) == 0 { letter } else { unicode.upper_char(letter) }
      )
    }
  }

  typed + any_run(kinds, sim.one_of([0, 0, 0, 2]))
}

fn any_cell(name: Str) -> Text {
  quote = sim.one_of(["", "", "\""])
  "{quote}{any_spelling(name)}{quote}"
}

// Returns two names, which are often the same one.
fn any_two_names() -> (Text, Text) {
  first = sim.one_of(names)
  (first, sim.one_of([first, sim.one_of(names)]))
}

test "two judges are refused just if they have the same name, however it's typed" (_seed: Int) {
  (first, second) = any_two_names()
  (labels, class) = sim.one_of([("Entry", ""), ("Class,Entry", "R,")])
  header = "{labels},{any_cell(first)},Bo,{any_cell(second)}"
  found = refusal("{header}\n{class}Rose,1,1,1\n{class}Iris,2,2,2")
  expect found.starts_with(
    if first == second { "line 1: two judges are called" } else { "accepted" }
  )
}

test "two entries are refused just if they have the same name, however it's typed" (_seed: Int) {
  (first, second) = any_two_names()
  (labels, class) = sim.one_of([("Entry", ""), ("Entry", ""), ("Class,Entry", "R,")])
  rows = [any_cell(first), "Iris", any_cell(second)].map(name => {
    "\n{class}{name},{sim.one_of(["1,2", "1,2", "1, 2"])}"
  })

  found = refusal("{labels},Ann,Bo" + rows[..].join(""))
  expect found.ends_with(if first == second { "is also on line 2" } else { "accepted" })
}

test "rows share a class, and --class finds it, just if the name is the same" (_seed: Int) {
  (first, second) = any_two_names()
  cards = read_cards(
    "Class,Entry,Ann,Bo\n{any_cell(first)},A,1,1\n{any_cell(second)},B,2,2\n{any_cell(first)},C,3,3"
  )

  :with_classes(_, found) = cards else panic("there are classes")
  sizes: List<Int> = if first == second { [3] } else { [2, 1] }
  expect found.map(class => class.places.entry_count) == sizes
  expect one_class.scorecards_of(cards, any_spelling(first)) is :without_classes(contest)
    and contest.places.entry_count == sizes[0]
  if first != second {
    expect one_class.scorecards_of(cards, any_spelling(second)) fails :too_small(_)
  }
}

test "a name with nothing left is refused as a missing one is" (_seed: Int) {
  nothing = any_cell(sim.one_of(["", " "]))
  expect refusal("Entry,Ann,{nothing},Bo\nRose,1,1,1\nIris,2,2,2")
    == "line 1: the judge in column 3 has no name"
  expect refusal("Entry,Ann,Bo\nRose,1,1\n{nothing},2,2") == "line 3: the entry has no name"
  expect refusal("Class,Entry,Ann,Bo\nR,Rose,1,1\nR,{nothing},2,2")
    == "line 3: the entry has no name"
  expect refusal("Class,Entry,Ann,Bo\nR,Rose,1,1\n{nothing},Iris,2,2")
    == "line 3: the entry has no class"
}

test "no entry is called Entry, however it's typed" (_seed: Int) {
  name = any_cell("entry")
  expected = "line 3: an entry can't be called \"Entry\". Is the first row repeated here?"
  expect refusal("Entry,Ann,Bo\nRose,1,1\n{name},2,2") == expected
  expect refusal("Class,Entry,Ann,Bo\nR,Rose,1,1\nR,{name},2,2") == expected
}

// The judges are all good but for one who is called Class, and perhaps one other.
test "no judge is called Class, and the leftmost mistake among the judges is reported" (
  _seed: Int,
) {
  labels = sim.one_of(["Entry", "Class,Entry"])
  var judges: List<Text> = ["Ann", "Classes", "Cl ass", "Entry"]
  at = Sim.below(judges.size + 1)
  judges.insert(at, any_cell("class"))

  var expected = "a judge can't be called \"Class\". Classes go in the first column."
  if Sim.below(2) == 0 {
    other = 1 + Sim.below(judges.size)
    (name, message) = sim.one_of([
      ("", "the judge in column {labels.count(",") + other + 2} has no name"),
      ("ANN", "two judges are called \"ANN\""),
    ])
    judges.insert(other, name)
    if other <= at { expected = message }
  }

  expect refusal("\n{labels},{judges.join(",")}\n") == "line 2: {expected}"
}
