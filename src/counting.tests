import random
import sim
import ./helpers { tally_all }
import ./place_table { Rankings }
import ./tally { Place }

const last_place: Place = 2_147_483_647

fn random_rankings(seed: Int, judge_count: Size, entry_count: Size, places: Int) -> Rankings {
  var rng = random.new(seed)
  List.filled_by(judge_count, _ => List.filled_by(entry_count, _ => Place(1 + rng.below(places))))
}

// This starts from the rankings, so it doesn't rely on the table to keep them.
fn plain_tally_all(rankings: Rankings) -> List<List<Tally>> {
  rankings.map(first => rankings.map(second => plain_tally(first, second)))
}

expect tally_all([]) == []
expect tally_all([[], []]) == [[Tally {}, Tally {}], [Tally {}, Tally {}]]
expect tally_all(List.filled(34, [])) == List.filled(34, List.filled(34, Tally {}))
expect tally_all([[1, 2, 3], [2, 1, 2]])[0][1] == Tally { alike: 1, reversed: 1, tied_by_second: 1 }

test "the first and last possible places compare properly" {
  expect tally_all([[1, last_place, last_place], [last_place, last_place - 1, 1]])[0][1]
    == Tally { reversed: 2, tied_by_first: 1 }
}

test "sizes at the edges of a band and of a tile match the plain count" {
  entry_count =
    each(1, 2, 15, 16, 17, 31, 32, 33, 64, 255, 256, 257, 288, 289, 511, 512, 513, 528, 529)
  rankings = random_rankings(entry_count, 2, entry_count, each(3, 1000))
  expect tally_all(rankings) == plain_tally_all(rankings)
}

type JudgeCount = Int where 1 <= it <= 5
type EntryCount = Int where 0 <= it <= 80

test "generated shows match the plain count" (
  seed: Int,
  judge_count: JudgeCount,
  entry_count: EntryCount,
  places: Place,
) {
  rankings = random_rankings(seed, judge_count, entry_count, places)
  expect tally_all(rankings) == plain_tally_all(rankings)
}

test "a tile in which every pair counts is counted in full" {
  rising = List.filled_by(600, i => Place(1 + i))
  tallies = tally_all([rising, rising.reversed(), List.filled(600, Place(7))])
  expect tallies[0]
    == [Tally { alike: 179_700 }, Tally { reversed: 179_700 }, Tally { tied_by_second: 179_700 }]
}

test "places at the edges of each digit compare properly" {
  places: List<Place> = [1, 15, 16, 17, 255, 256, 257, 271, 272, 4095, 4096, 65_279, 65_280, 65_535]
  var rng = random.new(1)
  rankings = List.filled_by(3, _ => List.filled_by(550, _ => places[rng.below(places.size)]))
  expect tally_all(rankings) == plain_tally_all(rankings)
}

test "judges at the edges of a group match the plain count" {
  rankings = random_rankings(1, each(31, 32, 33, 65), 20, each(3, 1000))
  expect tally_all(rankings) == plain_tally_all(rankings)
}

test "a show that's cut into several jobs matches the plain count" {
  rankings = random_rankings(1, 2, 1100, each(3, 1000))
  expect tally_all(rankings)[0][1] == plain_tally(rankings[0], rankings[1])
}

test "a show with too many different places for one table matches the plain count" {
  rankings = random_rankings(1, 3, each(7, 12, 13, 40), 9)
    .map(places => places.map(place => Place(place * 70_000)))
  expect tally_within(PlaceTable.of(rankings), Limits { most_places: each(2, 5, 6, 8) })
    == plain_tally_all(rankings)
}

fn expect_every_way_to_match(rankings: Rankings) {
  table = PlaceTable.of(rankings)
  ways = [count(table, :small_with_rare_ties), count(table, :small_with_common_ties)]
  for a in 0..rankings.size {
    for b in 0..a {
      expected = plain_tally(rankings[a], rankings[b])
      for counts in ways { expect counts.tally(table, a, b) == expected }
    }
  }
}

test "every way of putting ties back is right, however many there are" (
  seed: Int,
  judge_count: JudgeCount,
  entry_count: EntryCount,
  places: u8,
) {
  expect_every_way_to_match(random_rankings(seed, judge_count, entry_count, Int(places) + 1))
}

test "every way is right for a tie of more pairs than 16 bits can count, or for many judges" {
  expect_every_way_to_match(random_rankings(1, 2, 600, 1) + random_rankings(2, 1, 600, 2))
  expect_every_way_to_match(random_rankings(1, 34, 20, 5))
}

test "the sample tells roughly how common ties are" {
  expect ties.usual_partners(PlaceTable.of(random_rankings(1, 30, 200, 100))) < few_partners
  expect few_partners
    < ties.usual_partners(PlaceTable.of(random_rankings(1, 30, 800, 40)))
    < many_partners
  expect ties.usual_partners(PlaceTable.of(random_rankings(1, 30, 400, 2))) > many_partners
}

test "ties at the size where they're cut into runs match the plain count" {
  (entry_count, places) = each((96, 9), (97, 9), (256, 65_535), (257, 65_535))
  expect_every_way_to_match(
    random_rankings(1, 1, entry_count, 1) + random_rankings(2, 1, entry_count, places)
  )
}

// Places rise or fall with the entry's number, give or take some error.
fn orderly_rankings(judge_count: Size, entry_count: Size, seed: Int) -> Rankings {
  var rng = random.new(seed)
  most_tied = each(1, 200)
  List.filled_by(judge_count, judge => {
    (error, coarseness) = (1 + rng.below(60), 1 + rng.below(most_tied))
    List.filled_by(entry_count, entry => {
      merit = if judge % 3 == 2 { entry_count - entry } else { entry }
      Place(1 + (merit + rng.below(error)) / coarseness)
    })
  })
}

test "bands that some judges have settled match the plain count" {
  expect_every_way_to_match(orderly_rankings(4, 600, each(0..2)))
}

test "a large tie is counted for the judges of a second group too" {
  rankings = random_rankings(1, 33, 120, each(3, 70)) + random_rankings(2, 1, 120, 1)
  table = PlaceTable.of(rankings)
  counts = count(table, :small_with_common_ties)
  for other, places in rankings {
    expect counts.tally(table, 33, other) == plain_tally(rankings[33], places)
  }
}

// Each judge follows the entries' merits, or goes against them, with their own error, ties and
// gaps between places. The entries come in no order.
fn any_rankings(judge_count: Size, entry_count: Size, seed: Int) -> Rankings {
  var rng = random.new(seed)
  merits = List.filled_by(entry_count, _ => rng.below(1000))
  List.filled_by(judge_count, _ => {
    (error, coarseness) = (sim.one_of([1, 30, 5000]), sim.one_of([1, 1, 20, 400, 6000]))
    (gap, is_contrary) = (sim.one_of([1, 1, 60, 300_000]), Sim.below(3) == 0)
    merits.map(merit => {
      mark = (if is_contrary { 1000 - merit } else { merit }) + rng.below(error)
      Place(1 + mark / coarseness * gap)
    })
  })
}

test "small generated shows match the plain count when they're taken as large, or in parts" (
  seed: Int,
  judge_count: JudgeCount,
  entry_count: EntryCount,
) {
  rankings = any_rankings(judge_count, entry_count, seed)
  limits = Limits { most_places: sim.one_of([30, 65_535]), large_show: sim.one_of([1, 25, 6000]) }
  expect tally_within(PlaceTable.of(rankings), limits) == plain_tally_all(rankings)
}

// Bands are only reordered and settled if there's a whole one after the first tile.
test "generated shows of more than a tile match the plain count when they're taken as large" (
  seed: Int,
) {
  set_time_limit(120s)
  judge_count = sim.one_of([2, 3, 5])
  rankings = any_rankings(judge_count, 528 + Sim.below(200), seed)
  tallies = tally_within(PlaceTable.of(rankings), Limits { large_show: 1 })
  a = 1 + Sim.below(judge_count - 1)
  b = Sim.below(a)
  expect tallies[a][b] == plain_tally(rankings[a], rankings[b])
}
