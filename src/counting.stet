// Tallies every pair of judges at once, on all the cores.
//
// ./tiles compares the entries with SIMD, and counts the pairs on which two judges' verdicts differ
// once their ties are broken. ./ties and ./rare_ties find what it takes to put those ties back.
part proofs/counting

import parallel
import ./band_sums { slot, slot_of }
import ./consensus
import ./pair_sums { pair_sum }
import ./place_table { PlaceTable }
import ./rare_ties
import ./table_pairs { are_tallies, have_counts, pairs_in, term }
import ./tally { Outcome, Tally, count_of, plain_tally }
import ./tie_counts { TieCounts }
import ./ties
import ./tiles { differing_before, differing_pairs }

// A slot holds the count for two judges. Work is measured in slots counted for one band.
const least_parallel_work = 30_000  // Below this, threads cost more than they save.

// Comparing a band under one judge is reckoned as about four slots' work. Counting the slots for
// four more judges adds that much for each real one.
const comparing_slots = 4

// Every job's counts are kept until the end, so the jobs are limited to those that fit in this many
// slots. That limit is never too low to keep the cores busy, nor much higher than they need.
const kept_slots = 30_000
const lowest_job_limit = 8
const highest_job_limit = 64
const least_job_bands = 30  // A job has to be worth setting up.

// How many threads to have ready, with the main one. The times were tuned on this many cores.
const early_threads = 4

// A list couldn't hold a count for each two of more judges than this. It's only a bound for the
// proofs and the generated tests. The scorecards' own limit is `scorecards.max_judges`.
const judges_that_fit_a_list = 1 << 24

// How many others an entry is usually tied with
const few_partners = 12
const many_partners = 100

// The sizes at which the way of counting changes. Tests pass small ones.
data Limits {
  most_places: u16 = u16.max_value(),  // how many different places fit in a narrow table
  large_show: Size = 6000,             // From this many entries, it pays to put them in order.
}

// The way of counting rare ties takes more memory, which wouldn't pay in a large show.
type Way = small_with_rare_ties | small_with_common_ties | large

type Job = bands(first: Size, end: Size) | rare_ties(judge: Size) | common_ties(judge: Size)
type Found = differing(by_slot: List<Size>) | ties(TieCounts)

// Threads take a while to start, and are kept for later loops. After this they start in the
// background, and are ready by the time that there's something to count. A loop only starts as many
// as it has passes.
pub fn start_threads() {
  parallel.each_index(early_threads, _ => {})
}

// Returns the tally of judges a and b as `result[a][b]`.
pub fn tally_table(take table: PlaceTable) -> List<List<Tally>> {
  require table.judge_count <= judges_that_fit_a_list

  // Each tally is the one that going through the pairs of entries one by one gives.
  claim are_tallies(result, old table)
  claim every a, row in result {
    every b, counts in row {
      if plain_tally((old table).ranking(a), (old table).ranking(b)) returns plain {
        counts == plain
      }
    }
  }

  // This adds that it doesn't panic.
  tested claim same as plain_tally_table

  spec given = table
  tallies = tally_within(table, Limits {})
  prove every a, row in tallies {
    every b, counts in row {
      if plain_tally(given.ranking(a), given.ranking(b)) returns plain { counts == plain }
    }
  } by {
    tally_is_plain(given, a, b, counts)
  }

  tallies
}

fn plain_tally_table(take table: PlaceTable) -> List<List<Tally>> {
  require table.judge_count <= judges_that_fit_a_list

  rankings = List.filled_by(table.judge_count, judge => table.ranking(judge))
  rankings.map(first => rankings.map(second => plain_tally(first, second)))
}

fn tally_within(take table: PlaceTable, limits: Limits) -> List<List<Tally>> {
  claim are_tallies(result, old table)

  is_large = table.entry_count >= limits.large_show
  partners = ties.usual_partners(table)
  if is_large or partners >= many_partners or not table.is_narrow() {
    if not table.renumber(limits.most_places) { return tally_in_parts(table, limits) }
    proof table_pairs.only_order_matters(table, old table)
  }

  if is_large {
    spec unsorted = table
    consensus.sort(edit table)
    proof table_pairs.entries_can_move(table, unsorted)
  }

  way: Way = if is_large {
    :large
  } else if partners < few_partners {
    :small_with_rare_ties
  } else {
    :small_with_common_ties
  }

  counts = count(table, way)
  List.filled_by(table.judge_count, a => counts.tallies(table, a))
}

// Deals the entries into parts so small that any two of them fit in a narrow table. Tallying each
// two together counts a pair from different parts once, and a pair from one part `others` times.
fn tally_in_parts(table: PlaceTable, limits: Limits) -> List<List<Tally>> {
  claim are_tallies(result, table)

  parts = table.entry_count.ceil_div(limits.most_places / 2)
  others = parts - 1
  var total = List.filled(table.judge_count, List.filled(table.judge_count, Tally {}))
  proof nothing_is_counted(table, parts)
  for first in 0..parts {
    invariant has_counted(total, table, Progress { parts, first, second: 0, alone: 0 })

    for second in 0..first {
      invariant has_counted(total, table, Progress { parts, first, second, alone: 0 })

      both = two_parts(table, parts, first, second)
      proof two_more_parts(table, both, Progress { parts, first, second, alone: 0 })
      add_tallies(edit total, tally_within(both, limits), 1)
    }

    proof next_first_part(table, parts, first)
  }

  for part in 0..parts {
    invariant has_counted(total, table, Progress { parts, first: parts, second: 0, alone: part })

    alone = two_parts(table, parts, part, part)
    proof one_more_part(table, alone, parts, part)
    add_tallies(edit total, tally_within(alone, limits), 1 - others)
  }

  proof everything_is_counted(table, parts)
  total
}

fn two_parts(table: PlaceTable, parts: Int, first: Int, second: Int) -> PlaceTable {
  require parts > 0
  claim has_parts(result, table, parts, first, second)

  found = table.filter(entry => is_in(entry, parts, first, second))
  proof parts_have_their_pairs(found, table, parts, first, second)
  found
}

fn is_in(entry: Int, parts: Int, first: Int, second: Int) -> Bool {
  parts > 0 and (entry % parts == first or entry % parts == second)
}

fn add_tallies(edit total: [List<Tally>], more: [List<Tally>], times: Int) {
  require more.size == total.size
  claim every a, row in total { adds_to_row(row, (old total)[a], more[a], times) }

  for a, edit row in total {
    row = List.filled_by(row.size, b => plus(row[b], more[a][b], times))
  }
}

pub fn plus(sum: Tally, more: Tally, times: Int) -> Tally {
  claim every kind: Outcome {
    count_of(result, kind) == count_of(sum, kind) + times * count_of(more, kind)
  }

  Tally {
    alike: sum.alike + times * more.alike,
    reversed: sum.reversed + times * more.reversed,
    tied_by_first: sum.tied_by_first + times * more.tied_by_first,
    tied_by_second: sum.tied_by_second + times * more.tied_by_second,
    tied_by_both: sum.tied_by_both + times * more.tied_by_both,
  }
}

data Counts {
  differing: List<Int>,  // by slot
  by_judge: List<TieCounts>,
}

spec fn Counts.are_for(self, table: PlaceTable) -> Bool {
  @by_judge.size == table.judge_count and every a in 0..table.judge_count {
    @by_judge[a].are_for(table, a) and every b in 0..a {
      @differing.get(slot_of(a, b)) is some(pairs) and pairs == differing_pairs(table, a, b)
    }
  }
}

// Returns one judge's tally with each judge.
fn Counts.tallies(self, table: PlaceTable, a: Size) -> List<Tally> {
  claim result.size == table.judge_count
  claim if @are_for(table) {
    every b, counts in result {
      every kind: Outcome { count_of(counts, kind) == pairs_in(table, a, b, kind) }
    }
  }

  List.filled_by(table.judge_count, b => @tally(table, a, b))
}

fn Counts.tally(self, table: PlaceTable, a: Size, b: Size) -> Tally {
  claim if @are_for(table) {
    every kind: Outcome { count_of(result, kind) == pairs_in(table, a, b, kind) }
  }

  // Ties were broken in favor of the earlier entry. So beside the reversals, the verdicts differed
  // on the pairs that one judge tied and the other has with the later entry ahead.
  (high, low) = (max(a, b), min(a, b))
  broken_ties = @by_judge[a].later_ahead[b] + @by_judge[b].later_ahead[a]
  reversed = if a == b { 0 } else { @differing[slot(high, low)] - broken_ties }
  proof table_pairs.ties_go_back(table, high, low)
  proof table_pairs.reversals_are_mutual(table, a, b)

  tied_by_both = @by_judge[high].tied[low]
  tied_by_first = @by_judge[a].tied[a] - tied_by_both
  tied_by_second = @by_judge[b].tied[b] - tied_by_both
  proof table_pairs.ties_are_shared(table, a, b)

  pair_count = table.entry_count * (table.entry_count - 1) / 2
  alike = pair_count - reversed - tied_by_first - tied_by_second - tied_by_both
  proof table_pairs.every_pair_has_an_outcome(table, a, b)
  Tally { alike, reversed, tied_by_first, tied_by_second, tied_by_both }
}

fn count(table: PlaceTable, way: Way) -> Counts {
  claim result.are_for(table)

  for_bands = band_jobs(table)
  for_ties: List<Job> = List.filled_by(table.judge_count, judge => {
    if way is :small_with_rare_ties { :rare_ties(judge) } else { :common_ties(judge) }
  })

  spec (first_jobs, jobs) = (for_bands, for_bands + for_ties)
  answers = run_all(table, way is :large, for_bands + for_ties)
  var differing = List.filled(slot(table.judge_count, 0), 0), by_judge = List<TieCounts>()
  for index, found in take answers {
    invariant every a in 0..table.judge_count {
      every b in 0..a {
        differing.get(slot_of(a, b)) is some(pairs)
          and pairs == in_jobs(table, a, b, first_jobs[..min(index, first_jobs.size)])
      }
    }

    invariant by_judge.size == max(index - first_jobs.size, 0)
    invariant every judge, of_judge in by_judge { of_judge.are_for(table, judge) }

    match take found {
      :differing(by_slot) => add_counts(by_slot, edit differing)
      :ties(of_judge) => by_judge.push(of_judge)
    }
  }

  Counts { differing, by_judge }
}

fn add_counts(counts: [Size], edit sums: [Int]) {
  require counts.size == sums.size
  claim every index, sum in sums { sum == (old sums)[index] + counts[index] }

  for index, pairs in counts { sums[index] += pairs }
}

// Cuts the bands finely enough to keep the cores busy, but less finely if there are many judges.
fn band_jobs(table: PlaceTable) -> List<Job> {
  claim every job in result { job is :bands(_, _) }
  claim every a in 0..table.judge_count {
    every b in 0..a { in_jobs(table, a, b, result) == differing_pairs(table, a, b) }
  }

  bands = tiles.band_count(table.entry_count)
  job_limit =
    (kept_slots / (slot(table.judge_count, 0) + 1)).clamp(lowest_job_limit, highest_job_limit)
  job_count = (bands / least_job_bands).clamp(1, job_limit)
  var jobs = List<Job>(), first: Size = 0
  for job in 0..job_count {
    invariant first == bands * job / job_count and every earlier in jobs { earlier is :bands(_, _) }
    invariant every a in 0..table.judge_count {
      every b in 0..a {
        in_jobs(table, a, b, jobs)
          == differing_before(table, a, b, first) - differing_before(table, a, b, 0)
      }
    }

    end = bands * (job + 1) / job_count
    jobs.push(:bands(first, end))
    first = end
  }

  prove first == bands
  prove every a in 0..table.judge_count {
    every b in 0..a { in_jobs(table, a, b, jobs) == differing_pairs(table, a, b) }
  } by {
    tiles.bands_cover_the_pairs(table, a, b)
  }

  jobs
}

fn run_all(table: PlaceTable, is_large: Bool, jobs: [Job]) -> List<Found> {
  claim result.size == jobs.size
    and every index, job in jobs { answers_job(result[index], table, job) }

  last_places = table.last_places()
  work = tiles.band_count(table.entry_count) * slot(table.judge_count + comparing_slots, 0)
  if work < least_parallel_work {
    return jobs.map(job => run(table, last_places, is_large, job))
  }

  parallel.map(jobs, job => run(table, last_places, is_large, job))
}

fn run(table: PlaceTable, last_places: [u16], is_large: Bool, job: Job) -> Found {
  proved require table.is_within(last_places)
  claim answers_job(result, table, job)

  match job {
    :bands(first, end) => :differing(tiles.count_bands(table, last_places, is_large, first, end))
    :rare_ties(judge) => :ties(rare_ties.count(table, last_places[judge], judge))
    :common_ties(judge) => :ties(ties.count_common(table, last_places, judge))
  }
}
