// The counts behind the scores, as CSV, for anyone who wants to check them.
import csv
import ./counting
import ./scorecards { Scorecards }
import ./tau

const header: List<Text> = [
  "First judge", "Second judge", "Alike", "Reversed", "First tied", "Second tied", "Both tied",
  "Tau",
]

pub fn write(show: Scorecards) -> Text {
  tallies = counting.tally_all(show.places.rankings())
  var sheet = csv.Writer.for_people(',', line_ending: :lf)
  sheet.write_row(header)
  for first in 0..show.judges.size {
    for second in first + 1..show.judges.size {
      tally = tallies[first][second]
      sheet.write_row([
        show.judges[first],
        show.judges[second],
        "{tally.alike}",
        "{tally.reversed}",
        "{tally.tied_by_first}",
        "{tally.tied_by_second}",
        "{tally.tied_by_both}",
        if tau.score(tally) is some(score) { "{score}" } else { "" },
      ])
    }
  }

  sheet.take_text()
}
