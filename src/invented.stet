// Makes up a show, for trying the program at any size.
import csv
import random
import ./place_table { Rankings }
import ./scorecards { corner_label, max_judges }
import ./tally { Place }

pub const max_places = 10_000_000  // judges times entries

pub type Count = Int where it >= 2

pub data Show { judges: List<Text>, entries: List<Text>, rankings: Rankings }
  where judges.size >= 2,
    entries.size >= 2,
    rankings.size == judges.size,
    rankings[0].size == entries.size

const flowers: List<Text> = ["Rose", "Dahlia", "Iris", "Peony", "Tulip", "Lily", "Aster", "Orchid"]

// Each entry has a true merit, which each judge marks with more or less error. One judge also likes
// what the others don't.
pub fn show(judge_count: Count, entry_count: Count, seed: Int) -> Show {
  proved require judge_count <= max_judges and judge_count * entry_count <= max_places

  var rng = random.new(seed)
  merits = List.filled_by(entry_count, _ => rng.below(1000))
  contrarian = rng.below(judge_count)
  rankings = List.filled_by(judge_count, judge => {
    taste = if judge == contrarian { -1 } else { 1 }
    max_error = rng.between(50, 500)
    places_for(merits.map(merit => taste * merit + rng.between(-max_error, max_error)))
  })

  Show {
    judges: List.filled_by(judge_count, i => "Judge {i + 1}"),
    entries: List.filled_by(entry_count, i => "{flowers[i % flowers.size]} {i + 1}"),
    rankings,
  }
}

// The highest mark is first, and equal marks share a place, as in 1, 2, 2, 4.
fn places_for(marks: [Int]) -> List<Place> {
  falling = marks.sorted().reversed()
  marks.map(mark => Place(1 + falling.partition_point(other => other > mark)))
}

// Returns the scorecards.
pub fn Show.to_csv(self) -> Text {
  var sheet = csv.Writer.for_programs(',', line_ending: :lf)
  sheet.write_cell(corner_label)
  for judge in @judges { sheet.write_cell(judge) }
  sheet.end_row()
  for entry, name in @entries {
    sheet.write_cell(name)
    for places in @rankings { sheet.write_cell("{places[entry]}") }
    sheet.end_row()
  }

  sheet.take_text()
}
