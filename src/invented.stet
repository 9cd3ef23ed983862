// Makes up a show, for trying the program at any size.
import random
import ./scorecards { Show, max_judges }
import ./tally { Place }

pub const max_places = 10_000_000  // judges times entries

pub type Count = Int where it >= 2

const flowers: List<Text> = ["Rose", "Dahlia", "Iris", "Peony", "Tulip", "Lily", "Aster", "Orchid"]

// Each entry has a true merit, which each judge marks with more or less error. One judge also likes
// what the others don't.
pub fn show(judge_count: Count, entry_count: Count, seed: Int) -> Show {
  proved require judge_count <= max_judges and judge_count * entry_count <= max_places

  var rng = random.new(seed)
  merits = List.filled_by(entry_count, _ => rng.below(1000))
  contrarian = rng.below(judge_count)
  rankings = List.filled_by(judge_count, judge => {
    taste = if judge == contrarian { -1 } else { 1 }
    max_error = rng.between(50, 500)
    places_for(merits.map(merit => taste * merit + rng.between(-max_error, max_error)))
  })

  Show {
    judges: List.filled_by(judge_count, i => "Judge {i + 1}"),
    entries: List.filled_by(entry_count, i => "{flowers[i % flowers.size]} {i + 1}"),
    rankings,
  }
}

// The highest mark is first, and equal marks share a place, as in 1, 2, 2, 4.
fn places_for(marks: [Int]) -> List<Place> {
  falling = marks.sorted().reversed()
  marks.map(mark => Place(1 + falling.partition_point(other => other > mark)))
}
