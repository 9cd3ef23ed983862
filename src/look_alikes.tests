// Which names are the same, in each place where names are compared. The generated tests know which
// name each spelling was made from, so what they expect owes nothing to the program or the plain
// reader.
import sim
import unicode
import server/scenarios { CommandResult, run_command }
import ./main { with_tool }
import ./mistakes { Mistake }
import ./one_class
import ./reading {
  accepted_show, answer, byte_order_mark, called_entry, padding, read_cards, refusal,
}

// No two of these are the same name. The last one's space is near the end of the SIMD window.
const names: List<Text> = [
  "sweet peas",
  "sweetpeas",
  "sweet pea s",
  "sweet-peas",
  "zoë lee",
  "zoe lee",
  "kır",
  "kir",
  "k\u{200d}ir",
  "chrysanthemum-and-carnations 2",
]

// Unicode's white space, apart from the line endings.
const spaces = " \t\u{b}\u{c}\u{85}\u{a0}\u{1680}\u{2000}\u{2001}\u{2002}\u{2003}\u{2004}\u{2005}"
  + "\u{2006}\u{2007}\u{2008}\u{2009}\u{200a}\u{2028}\u{2029}\u{202f}\u{205f}\u{3000}"

const invisibles = "\u{ad}\u{200b}\u{200e}\u{200f}\u{2060}\u{feff}"

fn any_run(of: Str, size: Int) -> Text {
  List.filled_by(size, _ => "{sim.one_of(of.char_list())}").join("")
}

// Many spellings add only plain spaces, so that the SIMD reader can take them.
fn any_spelling(name: Str) -> Text {
  var letters = any_visible_spelling(name).char_list()
  for _ in 0..sim.one_of([0, 0, 1, 4]) {
    letters.insert(Sim.below(letters.size + 1), sim.one_of(invisibles.char_list()))
  }

  letters.map(letter => "{letter}").join("")
}

fn any_visible_spelling(name: Str) -> Text {
  kinds = sim.one_of([" ", spaces])
  var typed = any_run(kinds, sim.one_of([0, 0, 0, 2]))
  for letter in sim.one_of([unicode.nfc(name), unicode.nfd(name)]).chars {
    if letter == ' ' {
      typed.add(any_run(kinds, 1 + Sim.below(3)))
    } else {
      // The capital of ı is I, which is also that of i.
      typed.push_char(
        if letter == 'ı' or Sim.below(2) == 0 { letter } else { unicode.upper_char(letter) }
      )
    }
  }

  typed + any_run(kinds, sim.one_of([0, 0, 0, 2]))
}

fn any_cell(name: Str) -> Text {
  quote = sim.one_of(["", "", "\""])
  "{quote}{any_spelling(name)}{quote}"
}

// Returns two names, which are often the same one.
fn any_two_names() -> (Text, Text) {
  first = sim.one_of(names)
  (first, sim.one_of([first, sim.one_of(names)]))
}

test "two judges are refused just if they have the same name, however it's typed" (_seed: Int) {
  (first, second) = any_two_names()
  (labels, class) = sim.one_of([("Entry", ""), ("Class,Entry", "R,")])
  header = "{labels},{any_cell(first)},Bo,{any_cell(second)}"
  found = refusal("{header}\n{class}Rose,1,1,1\n{class}Iris,2,2,2")
  expect found.starts_with(
    if first == second { "line 1: two judges are called" } else { "accepted" }
  )
}

test "two judges who would be shown alike are refused" {
  expect refusal("Entry,A\u{1}B,{each("a\u{2}b", "a\tb", "a\u{fffd}b")}")
    == "line 1: two judges are called \"a\u{fffd}b\""
}

test "two entries are refused just if they have the same name, however it's typed" (_seed: Int) {
  (first, second) = any_two_names()
  (labels, class) = sim.one_of([("Entry", ""), ("Entry", ""), ("Class,Entry", "R,")])
  rows = [any_cell(first), "Iris", any_cell(second)].map(name => {
    "\n{class}{name},{sim.one_of(["1,2", "1,2", "1, 2"])}"
  })

  found = refusal("{labels},Ann,Bo" + rows[..].join(""))
  expect found.ends_with(if first == second { "is also on line 2" } else { "accepted" })
}

// Each route works out a name's key in its own way.
test "a repeated entry is found whichever route reads each of the two" {
  stem = "rose".pad_end(each(4, 30, 31, 32), 'x')
  (first, second) = (each("{stem}z", " {stem}Z", "\"{stem}z\""), each("{stem}Z", "\"{stem}z \""))
  (first_places, second_places) = (each("1,2", "1, 2"), each("2,1", "\"2\",1"))
  cards = "Entry,A,B\n{first},{first_places}\nIris,3,3\n{second},{second_places}" + padding
  expect answer(cards, source: :pipe)
    is :refused(Mistake { line: 4, problem: :repeated_entry(_, 2) })
}

test "a byte-order mark anywhere else is part of its cell, but doesn't make another name" {
  name = each("\u{feff}\u{feff}Rose", " \u{feff}Rose", "\"\u{feff}Rose\"", "Rose\u{feff}")
  expect accepted_show("Entry,A,B\nIris,1,2\n{name},2,1").entries[1].contains(byte_order_mark)
  expect refusal("Entry,A,B\nRose,1,2\n{name},2,1").ends_with("is also on line 2")
}

test "rows share a class, and --class finds it, just if the name is the same" (_seed: Int) {
  (first, second) = any_two_names()
  cards = read_cards(
    "Class,Entry,Ann,Bo\n{any_cell(first)},A,1,1\n{any_cell(second)},B,2,2\n{any_cell(first)},C,3,3"
  )

  :with_classes(_, found) = cards else panic("there are classes")
  sizes: List<Int> = if first == second { [3] } else { [2, 1] }
  expect found.map(class => class.places.entry_count) == sizes
  expect one_class.scorecards_of(cards, any_spelling(first)) is :without_classes(contest)
    and contest.places.entry_count == sizes[0]
  if first != second {
    expect one_class.scorecards_of(cards, any_spelling(second)) fails :too_small(_)
  }
}

test "a name with nothing left is refused as a missing one is" (_seed: Int) {
  nothing = any_cell(sim.one_of(["", " "]))
  expect refusal("Entry,Ann,{nothing},Bo\nRose,1,1,1\nIris,2,2,2")
    == "line 1: the judge in column 3 has no name"
  expect refusal("Entry,Ann,Bo\nRose,1,1\n{nothing},2,2") == "line 3: the entry has no name"
  expect refusal("Class,Entry,Ann,Bo\nR,Rose,1,1\nR,{nothing},2,2")
    == "line 3: the entry has no name"
  expect refusal("Class,Entry,Ann,Bo\nR,Rose,1,1\n{nothing},Iris,2,2")
    == "line 3: the entry has no class"
}

test "an invisible character counts in a place, an empty row and the header's labels" {
  expect refusal("Entry,A,B\nRose,1,2\u{200b}").starts_with("line 2: B's place is \"2\u{200b}\"")
  expect refusal("Entry,A,B\n\u{200b},,") == "line 2: the entry has no name"
  expect refusal("Entry\u{200b},A,B").starts_with("line 1: the first row must be")
}

test "no entry is called Entry, however it's typed" (_seed: Int) {
  name = any_cell("entry")
  expect refusal("Entry,Ann,Bo\nRose,1,1\n{name},2,2") == "line 3: {called_entry}"
  expect refusal("Class,Entry,Ann,Bo\nR,Rose,1,1\nR,{name},2,2") == "line 3: {called_entry}"
}

test "no entry is called Entry, however that's written and whichever route reads it" {
  name = each("Entry", "eNTRY", " entry", "\"Entry\"", " \"\tEntry\" ", "\u{3000}Entry\u{a0}")
  var rows: List<Text> = ["Entry,1,2", "Rose,1,2", "Iris,2,1"]
  at = each(1..=3)
  rows.insert(at, "{name}{" ".repeat(each(0, 40))},1,2")
  expect refusal(rows.join("\n")) == "line {at + 1}: {called_entry}"
}

test "a name may have Entry in it, and a judge may be called that" {
  name = each("Entry 1", "Re-entry", "Entr", "Entrys", "Éntry")
  expect accepted_show("Entry,Entry,Bo\nRose,1,2\n{name},2,1").entries == ["Rose", name]
}

// The judges are all good but for one who is called Class, and perhaps one other.
test "no judge is called Class, and the leftmost mistake among the judges is reported" (
  _seed: Int,
) {
  labels = sim.one_of(["Entry", "Class,Entry"])
  var judges: List<Text> = ["Ann", "Classes", "Cl ass", "Entry"]
  at = Sim.below(judges.size + 1)
  judges.insert(at, any_cell("class"))

  var expected = "a judge can't be called \"Class\". Classes go in the first column."
  if Sim.below(2) == 0 {
    other = 1 + Sim.below(judges.size)
    (name, message) = sim.one_of([
      ("", "the judge in column {labels.count(",") + other + 2} has no name"),
      ("ANN", "two judges are called \"ANN\""),
    ])
    judges.insert(other, name)
    if other <= at { expected = message }
  }

  expect refusal("\n{labels},{judges.join(",")}\n") == "line 2: {expected}"
}

// The rest run the whole command.
test "a doubled space doesn't split a class" with scenarios {
  input = "Class,Entry,Ann,Bob\nSweet peas,A,1,2\nSweet peas,B,2,3\nSweet  peas,C,3,1\n"
  expected = """
    First judge,Second judge,Alike,Reversed,First tied,Second tied,Both tied,Tau
    "Ann","Bob","1","2","0","0","0","-0.333333333"

    """
  with_tool(() => {
    expect run_command("tallies -", input: input) == CommandResult { stdout: expected }
  })
}

test "an invisible character doesn't get a repeated entry accepted" with scenarios {
  input = "Entry,Ann,Bob\nRose,1,2\nRose\u{200b},1,2\nIris,2,1\nLily,3,3\n"
  message = "judges: line 3: the entry \"Rose\u{200b}\" is also on line 2\n"
  with_tool(() => {
    expect run_command("tallies -", input: input) == CommandResult { exit_code: 1, stderr: message }
  })
}

test "an invisible character doesn't get a repeated judge accepted" with scenarios {
  input = "Entry,Ann Lee,Bob,Ann  Lee\u{200b},CLASS\nRose,1,2,1,1\nIris,2,1,2,1\nLily,3,3,3,1\n"
  message = "judges: line 1: two judges are called \"Ann  Lee\u{200b}\"\n"
  with_tool(() => {
    expect run_command("report -", input: input) == CommandResult { exit_code: 1, stderr: message }
  })
}

const sweet_peas = """
  Class,Entry,Ann,Bob,Cy
  Sweet  peas,Cupani,1,1,4
  Sweetpeas,Cupani,1,2,
  sweet\u{a0}peas,Matucana,2,3,3
  Sweet \u{200b} peas,Mollie,3,2,1
  Sweetpeas,Mollie,2,1,
  Sweet peas \u{2060},Painted Lady,4,4,2

  """

test "classes whose names look alike are one, which is shown as it was first typed" with scenarios {
  expected = """
    3 judges, 6 entries, 2 classes

    Agreement (Kendall's tau-b): 1 is the same order, 0 unrelated, -1 the opposite
                   1       2       3
      1  Ann       .   0.429  -0.667
      2  Bob   0.429       .  -0.333
      3  Cy   -0.667  -0.333       .

    Agreement by class
      Class        Entries  Judges  Agreement  Furthest
      Sweet  peas        4       3     -0.111  Cy
      Sweetpeas          2       2     -1.000

    Average agreement with the others
      Bob   0.048
      Ann  -0.119
      Cy   -0.500

    Closest pairs
      Ann and Bob   0.429  2 of 7 pairs of entries reversed
      Bob and Cy   -0.333  4 of 6 pairs of entries reversed
      Ann and Cy   -0.667  5 of 6 pairs of entries reversed

    Furthest from the rest
      Cy, with an average agreement of -0.500

    """
  with_tool(() => {
    expect run_command("report -", input: sweet_peas) == CommandResult { stdout: expected }
  })
}

test "--class finds a class by a name that looks like its own" with scenarios {
  expected = """
    First judge,Second judge,Alike,Reversed,First tied,Second tied,Both tied,Tau
    Ann,Bob,5,1,0,0,0,0.666666666
    "Ann","Cy","1","5","0","0","0","-0.666666666"
    "Bob","Cy","2","4","0","0","0","-0.333333333"

    """
  with_tool(() => {
    expect run_command("tallies --class 'SWEET   pe\u{ad}as' -", input: sweet_peas)
      == CommandResult { stdout: expected }
  })
}

test "numbered classes in the second column aren't taken for a judge" with scenarios {
  input = "Entry,Class,Ann,Bob,Cy\nPeace,1,1,1,2\nIceberg,1,2,2,1\nAlba,1,3,3,3\nHart,2,1,1,1\n"
    + "Lady,2,2,2,2\n"
  message = "judges: line 1: a judge can't be called \"Class\". Classes go in the first column.\n"
  with_tool(() => {
    expect run_command("report -", input: input) == CommandResult { exit_code: 1, stderr: message }
  })
}
