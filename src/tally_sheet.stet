// The counts behind the scores, as CSV, for anyone who wants to check them.
import csv
import ./counting
import ./scorecards { Scorecards }
import ./tau

const header: List<Text> = [
  "First judge", "Second judge", "Alike", "Reversed", "First tied", "Second tied", "Both tied",
  "Tau",
]

pub fn write(take cards: Scorecards) -> Text {
  Scorecards { judges, places } = take cards
  tallies = counting.tally_table(places)
  var sheet = csv.Writer.for_people(',', line_ending: :lf)
  sheet.write_row(header)
  for first in 0..judges.size {
    for second in first + 1..judges.size {
      tally = tallies[first][second]
      sheet.write_row([
        judges[first],
        judges[second],
        "{tally.alike}",
        "{tally.reversed}",
        "{tally.tied_by_first}",
        "{tally.tied_by_second}",
        "{tally.tied_by_both}",
        if tau.score(tally) is some(score) { "{score}" } else { "" },
      ])
    }
  }

  sheet.take_text()
}
