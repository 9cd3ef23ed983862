// The counts behind the scores, as CSV, for anyone who wants to check them.
import csv
import ./classes
import ./counting
import ./scorecards { Scorecards }
import ./tally { Tally }
import ./tau

const header: List<Text> = [
  "First judge", "Second judge", "Alike", "Reversed", "First tied", "Second tied", "Both tied",
  "Tau",
]

pub fn write(take cards: Scorecards) -> Text {
  match take cards {
    :without_classes(contest) => sheet_of(contest.judges, counting.tally_table(take contest.places))
    :with_classes(judges, all) =>
      sheet_of(judges, classes.tally_table(judges.size, all, (_, _) => {}))
  }
}

fn sheet_of(judges: [Text], tallies: [List<Tally>]) -> Text {
  var sheet = csv.Writer.for_people(',', line_ending: :lf)
  sheet.write_row(header)
  for first in 0..judges.size {
    for second in first + 1..judges.size {
      tally = tallies[first][second]
      sheet.write_row([
        judges[first],
        judges[second],
        "{tally.alike}",
        "{tally.reversed}",
        "{tally.tied_by_first}",
        "{tally.tied_by_second}",
        "{tally.tied_by_both}",
        if tau.score(tally) is some(score) { "{score}" } else { "" },
      ])
    }
  }

  sheet.take_text()
}
