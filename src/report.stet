// The report for the organizers. Its conclusions come last, so that they stay on the screen below a
// long table.
import unicode
import ./classes { Class }
import ./closest { PairLimit }
import ./counting
import ./findings { Findings }
import ./scorecards { Contest, Scorecards }
import ./tau { Score }

const panel_width = 8  // how many judges' columns fit across a terminal
const score_width = 6  // as in -1.000

type Thousandths = Decimal(3)

pub fn write(take cards: Scorecards, max_closest: PairLimit? = none) -> Text {
  match take cards {
    :without_classes(contest) => without_classes(contest, max_closest)
    :with_classes(judges, all) => with_classes(judges, all, max_closest)
  }
}

fn without_classes(take contest: Contest, max_closest: PairLimit?) -> Text {
  Contest { judges, places } = take contest
  title = "{judges.size} judges, {places.entry_count.with_commas()} entries"
  found = Findings.of(counting.tally_table(places), max_closest)
  lay_out(title, judges, found, [tied_everything_notes(judges, found)])
}

fn with_classes(judges: [Text], all: [Class], max_closest: PairLimit?) -> Text {
  entry_count = all.sum(class => class.places.entry_count)
  title = "{judges.size} judges, {entry_count.with_commas()} entries, "
    + all.size.with_noun("class", "classes")
  var rows: List<List<Text>> = [["Class", "Entries", "Judges", "Agreement", "Furthest"]]
  totals = classes.tally_table(judges.size, all, (class, tallies) => {
    rows.push(class_row(judges, class, Findings.of(tallies)))
  })

  found = Findings.of(totals, max_closest)
  by_class = "Agreement by class\n" + indented_table(rows, left_aligned: [0, 4])
  lay_out(title, judges, found, [compared_with_nobody_notes(judges, found), by_class])
}

fn lay_out(title: Str, judges: [Text], found: Findings, below_table: [Text]) -> Text {
  heading = """
    {title}

    Agreement (Kendall's tau-b): 1 is the same order, 0 unrelated, -1 the opposite

    """
  var sections: List<Text> = [heading + agreement_table(judges, found)]
  sections.extend(below_table)
  if found.scored_pair_count == 0 {
    sections.push("No two judges can be compared.\n")
  } else {
    sections.append([
      averages(judges, found),
      closest_pairs(judges, found),
      furthest_judges(judges, found),
    ])
  }

  sections.filter(section => not section.is_empty()).join("\n")
}

// Rounds to the nearest thousandth, except that only a perfect score is shown as 1 or -1. In a
// large show, judges can differ on hundreds of pairs and still round to that.
fn rounded(score: Score) -> Thousandths {
  claim (result == 1) == (score == 1) and (result == -1) == (score == -1)
  claim (result.units * 1_000_000 - score.units).abs() < 1_000_000

  rounding: Round = if -0.999 <= score <= 0.999 { :half_up } else { :down }
  Thousandths.from_decimal(score, rounding) else panic("a score is from -1 to 1")
}

// Columns are headed by the judges' numbers, and continue in further panels if there are many.
fn agreement_table(judges: [Text], found: Findings) -> Text {
  labels = row_labels(judges)
  var table = Text()
  for start in 0..judges.size by panel_width {
    end = min(start + panel_width, judges.size)
    if start > 0 { table.add("\n") }
    table.add(labels[0])
    for other in start..end { add_cell(edit table, "{other + 1}") }
    for judge, scores in found.scores {
      table.add("\n")
      table.add(labels[judge + 1])
      for other in start..end {
        match scores[other] {
          _ if judge == other => add_cell(edit table, ".")
          none => add_cell(edit table, "n/a")
          some(score) => add_cell(edit table, score_cell(rounded(score))[..].as_str())
        }
      }
    }

    table.add("\n")
  }

  table
}

// Returns what the heading and then each judge's row begin with, padded to the same width.
fn row_labels(judges: [Text]) -> List<Text> {
  // The last column is only there to get the names padded.
  var rows: List<List<Text>> = [["", "", "|"]]
  for judge, name in judges { rows.push(["{judge + 1}", name, "|"]) }
  indented_table(rows, left_aligned: [1]).lines().map(line => line.trim_suffix("  |"))
}

// A column is as wide as a score, and has two spaces before it. Any judge's number fits in that.
inline fn add_cell(edit table: Text, cell: Str) {
  for _ in cell.size..score_width + 2 { table.push(' ') }
  table.add(cell)
}

// Returns "{score}", padded to a column's width, without making a Text. The table has up to a
// million scores, and a Text for each makes the report of 1,000 judges and 20 entries about 15%
// slower.
inline fn score_cell(score: Thousandths) -> [Ascii; score_width] {
  size = score.units.abs()
  [
    if score < 0 { '-' } else { ' ' },
    digit(size / 1000),
    '.',
    digit(size / 100),
    digit(size / 10),
    digit(size),
  ]
}

inline fn digit(number: Size) -> Ascii { Ascii(u8(number % 10) + '0') }

fn tied_everything_notes(judges: [Text], found: Findings) -> Text {
  found.tied_everything
    .map(judge => "{judges[judge]} tied every entry, so has no scores and is left out below.\n")
    .join("")
}

fn compared_with_nobody_notes(judges: [Text], found: Findings) -> Text {
  found.compared_with_nobody()
    .map(judge => "{judges[judge]} can't be compared with anyone, so is left out below.\n")
    .join("")
}

// The findings are those of the class alone, so they number the judges by its panel.
fn class_row(judges: [Text], class: Class, found: Findings) -> List<Text> {
  [
    class.name,
    class.places.entry_count.with_commas(),
    "{class.panel.size}",
    if found.mean_score() is some(score) { "{rounded(score)}" } else { "n/a" },
    found.furthest.map(average => judges[class.panel[average.judge]]).join(", "),
  ]
}

fn averages(judges: [Text], found: Findings) -> Text {
  var rows = List<List<Text>>()
  for average in found.averages {
    rows.push([judges[average.judge], "{rounded(average.score)}"])
  }

  "Average agreement with the others\n" + indented_table(rows, left_aligned: [0])
}

fn closest_pairs(judges: [Text], found: Findings) -> Text {
  var rows = List<List<Text>>()
  for pair in found.closest {
    pair_count = pair.tally.pair_count().with_noun("pair")
    rows.push([
      "{judges[pair.first]} and {judges[pair.second]}",
      "{rounded(pair.score)}",
      "{pair.tally.reversed.with_commas()} of {pair_count} of entries reversed",
    ])
  }

  var text = "Closest pairs\n"
  if not rows.is_empty() { text.add(indented_table(rows, left_aligned: [0])) }
  if found.left_out is some(level) {
    text.add("  Left out: {level.count.with_commas()} pairs level at {rounded(level.score)}. ")
    text.add("--closest {found.limit_for(level)} would name them.\n")
  }

  text
}

fn furthest_judges(judges: [Text], found: Findings) -> Text {
  var text = "Furthest from the rest\n"
  if found.furthest.is_empty() { text.add("  Nobody, since all the averages are the same.\n") }
  for average in found.furthest {
    text.add("  {judges[average.judge]}, with an average agreement of {rounded(average.score)}\n")
  }

  text
}

// Columns are aligned right, apart from those that are listed.
fn indented_table(rows: [List<Text>], left_aligned: [Int]) -> Text {
  alignments: List<unicode.Align> = List.filled_by(rows[0].size, column => {
    if left_aligned.has(column) { :left } else { :right }
  })

  unicode.format_table(rows, alignments).lines().map(line => "  {line}\n").join("")
}
