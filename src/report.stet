// The report for the organizers. Its conclusions come last, so that they stay on the screen below a
// long table.
import unicode
import ./counting
import ./findings { Findings }
import ./scorecards { Scorecards }
import ./tau { Score }

const panel_width = 8  // how many judges' columns fit across a terminal

type Thousandths = Decimal(3)

pub fn write(take cards: Scorecards) -> Text {
  Scorecards { judges, places } = take cards
  heading = """
    {judges.size} judges, {places.entry_count.with_commas()} entries

    Agreement (Kendall's tau-b): 1 is the same order, 0 unrelated, -1 the opposite

    """
  found = Findings.of(counting.tally_table(places))
  sections = [
    heading + agreement_table(judges, found),
    unscored_judges(judges, found),
    averages(judges, found),
    closest_pairs(judges, found),
    furthest_judges(judges, found),
  ]
  sections.filter(section => not section.is_empty()).join("\n")
}

// Rounds to the nearest thousandth, except that only a perfect score is shown as 1 or -1. In a
// large show, judges can differ on hundreds of pairs and still round to that.
fn rounded(score: Score) -> Thousandths {
  claim (result == 1) == (score == 1) and (result == -1) == (score == -1)
  claim (result.units * 1_000_000 - score.units).abs() < 1_000_000

  rounding: Round = if -0.999 <= score <= 0.999 { :half_up } else { :down }
  Thousandths.from_decimal(score, rounding) else panic("a score is from -1 to 1")
}

// Columns are headed by the judges' numbers, and continue in further panels if there are many.
fn agreement_table(judges: [Text], found: Findings) -> Text {
  var panels = List<Text>()
  for start in 0..judges.size by panel_width {
    columns = List.filled_by(min(panel_width, judges.size - start), i => start + i)
    var rows: List<List<Text>> = [["", ""]]
    rows[0].append(columns.map(other => "{other + 1}".pad_start("-1.000".size)))
    for judge, name in judges {
      var row: List<Text> = ["{judge + 1}", name]
      row.append(columns.map(other => table_cell(found, judge, other)))
      rows.push(row)
    }

    panels.push(indented_table(rows, left_aligned: [1]))
  }

  panels.join("\n")
}

fn table_cell(found: Findings, judge: Size, other: Size) -> Text {
  if judge == other { return "." }
  if found.scores[judge][other] is some(score) { "{rounded(score)}" } else { "n/a" }
}

fn unscored_judges(judges: [Text], found: Findings) -> Text {
  found.tied_everything
    .map(judge => "{judges[judge]} tied every entry, so has no scores and is left out below.\n")
    .join("")
}

fn averages(judges: [Text], found: Findings) -> Text {
  if found.averages.is_empty() { return "" }
  var rows = List<List<Text>>()
  for average in found.averages {
    rows.push([judges[average.judge], "{rounded(average.score)}"])
  }

  "Average agreement with the others\n" + indented_table(rows, left_aligned: [0])
}

fn closest_pairs(judges: [Text], found: Findings) -> Text {
  if found.closest.is_empty() { return "No two judges can be compared.\n" }
  var rows = List<List<Text>>()
  for pair in found.closest {
    pair_count = pair.tally.pair_count().with_noun("pair")
    rows.push([
      "{judges[pair.first]} and {judges[pair.second]}",
      "{rounded(pair.score)}",
      "{pair.tally.reversed.with_commas()} of {pair_count} of entries reversed",
    ])
  }

  "Closest pairs\n" + indented_table(rows, left_aligned: [0])
}

fn furthest_judges(judges: [Text], found: Findings) -> Text {
  if found.averages.is_empty() { return "" }
  var text = "Furthest from the rest\n"
  if found.furthest.is_empty() { text.add("  Nobody, since all the averages are the same.\n") }
  for average in found.furthest {
    text.add("  {judges[average.judge]}, with an average agreement of {rounded(average.score)}\n")
  }

  text
}

// Columns are aligned right, apart from those that are listed.
fn indented_table(rows: [List<Text>], left_aligned: [Int]) -> Text {
  alignments: List<unicode.Align> = List.filled_by(rows[0].size, column => {
    if left_aligned.has(column) { :left } else { :right }
  })

  unicode.format_table(rows, alignments).lines().map(line => "  {line}\n").join("")
}
