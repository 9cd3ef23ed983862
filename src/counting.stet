// Tallies every pair of judges at once, on all the cores.
//
// ./tiles compares the entries with SIMD, and counts the pairs on which two judges' verdicts differ
// once their ties are broken. ./ties finds what it takes to put those ties back.
import parallel
import ./consensus
import ./place_table { PlaceTable, Rankings }
import ./settling { TieBreak }
import ./tally { Tally, plain_tally }
import ./ties
import ./tiles { large_show, slot }

const least_job_bands = 30          // A job has to be worth setting up.
const least_parallel_work = 30_000  // Below this many bands times slots, threads cost more.

type Job =
  | bands(first: Size, end: Size, TieBreak)
  | rare_ties(judge: Size)
  | few_ties(judge: Size)
  | shared_ties(judge: Size)

// What a job found. Each job leaves some of the lists empty.
data Found {
  differing: List<Size> = [],    // by slot
  tied: List<Size> = [],         // by the other judge
  later_ahead: List<Size> = [],  // by the other judge
}

fn Found.of(take outcomes: ties.Outcomes) -> Found {
  Found { tied: take outcomes.tied, later_ahead: take outcomes.later_ahead }
}

// Returns the tally of judges a and b as `result[a][b]`.
pub fn tally_all(rankings: Rankings) -> List<List<Tally>> {
  tested claim same as plain_tally_all

  tally_table(PlaceTable.of(rankings))
}

fn plain_tally_all(rankings: Rankings) -> List<List<Tally>> {
  rankings.map(first => rankings.map(second => plain_tally(first, second)))
}

// Threads take a while to start, and are kept for later loops. After this they start in the
// background, and are ready by the time that there's something to count.
pub fn start_threads() {
  parallel.each_index(4, _ => {})
}

// Like `tally_all`, for places that are in a table already.
pub fn tally_table(take table: PlaceTable) -> List<List<Tally>> {
  tally_within(table, u16.max_value())
}

// `most_places` is how many different places fit in a narrow table. Tests pass fewer.
fn tally_within(take table: PlaceTable, most_places: u16) -> List<List<Tally>> {
  is_large = table.entry_count >= large_show
  if is_large or not table.is_narrow() {
    if not table.renumber(most_places) { return tally_in_parts(table, most_places) }
  }

  if is_large { consensus.sort(edit table) }

  counts = match ties.frequency(table) {
    :rare if not is_large => count_once(table, judge => :rare_ties(judge))  // It takes more memory.
    :rare | :few => count_once(table, judge => :few_ties(judge))
    :many => count_twice(table)
  }

  List.filled_by(table.judge_count, a => {
    List.filled_by(table.judge_count, b => counts.tally(a, b, table.entry_count))
  })
}

// Deals the entries into parts so small that any two of them fit in a narrow table. Tallying each
// two together counts a pair from different parts once, and a pair from one part `others` times.
fn tally_in_parts(table: PlaceTable, most_places: u16) -> List<List<Tally>> {
  parts = table.entry_count.ceil_div(most_places / 2)
  others = parts - 1
  var total = List.filled(table.judge_count, List.filled(table.judge_count, Tally {}))
  for first in 0..parts {
    for second in 0..first {
      both = table.filter(entry => entry % parts == first or entry % parts == second)
      add_tallies(edit total, tally_within(both, most_places), 1)
    }
  }

  for part in 0..parts {
    alone = table.filter(entry => entry % parts == part)
    add_tallies(edit total, tally_within(alone, most_places), 1 - others)
  }

  total
}

fn add_tallies(edit total: [List<Tally>], more: [List<Tally>], times: Int) {
  for a, row in more {
    for b, counts in row {
      edit sum = total[a][b]
      sum.alike += times * counts.alike
      sum.reversed += times * counts.reversed
      sum.tied_by_first += times * counts.tied_by_first
      sum.tied_by_second += times * counts.tied_by_second
      sum.tied_by_both += times * counts.tied_by_both
    }
  }
}

data Counts {
  reversed: List<Int>,  // by slot
  by_judge: List<Found>,
}

fn Counts.tally(self, a: Size, b: Size, entry_count: Size) -> Tally {
  (high, low) = (max(a, b), min(a, b))
  reversed = if a == b { 0 } else { @reversed[slot(high, low)] }
  tied_by_both = @by_judge[high].tied[low]
  tied_by_first = @by_judge[a].tied[a] - tied_by_both
  tied_by_second = @by_judge[b].tied[b] - tied_by_both
  pair_count = entry_count * (entry_count - 1) / 2
  alike = pair_count - reversed - tied_by_first - tied_by_second - tied_by_both
  Tally { alike, reversed, tied_by_first, tied_by_second, tied_by_both }
}

// Ties are broken in favor of the earlier entry. So beside the reversals, the verdicts differ on
// the pairs that one judge tied and the other has with the later entry ahead.
fn count_once(table: PlaceTable, job_for: fn(Size) -> Job) -> Counts {
  judge_jobs = List<Job>.filled_by(table.judge_count, judge => job_for(judge))
  var (reversed, by_judge) = run_all(table, band_jobs(table, :earlier_ahead), judge_jobs)
  for a in 0..table.judge_count {
    for b in 0..a {
      reversed[slot(a, b)] -= by_judge[a].later_ahead[b] + by_judge[b].later_ahead[a]
    }
  }

  Counts { reversed, by_judge }
}

// Ties are broken each way in turn. A reversal differs both times, and a pair that just one of the
// judges tied differs once.
fn count_twice(table: PlaceTable) -> Counts {
  both_ways = band_jobs(table, :earlier_ahead) + band_jobs(table, :later_ahead)
  judge_jobs = List<Job>.filled_by(table.judge_count, judge => :shared_ties(judge))
  var (reversed, by_judge) = run_all(table, both_ways, judge_jobs)
  for a in 0..table.judge_count {
    for b in 0..a {
      tied_by_one = by_judge[a].tied[a] + by_judge[b].tied[b] - 2 * by_judge[a].tied[b]
      reversed[slot(a, b)] = (reversed[slot(a, b)] - tied_by_one) / 2
    }
  }

  Counts { reversed, by_judge }
}

// Cuts the bands finely enough to keep the cores busy. But every job's counts are kept until the
// end, so there are fewer jobs if there are very many judges.
fn band_jobs(table: PlaceTable, tie_break: TieBreak) -> List<Job> {
  bands = tiles.band_count(table.entry_count)
  most = (30_000 / (slot(table.judge_count, 0) + 1)).clamp(8, 64)
  count = (bands / least_job_bands).clamp(1, most)
  List.filled_by(count, job => :bands(bands * job / count, bands * (job + 1) / count, tie_break))
}

// Returns the sum of the bands' counts, by slot, and what each judge's job found.
fn run_all(table: PlaceTable, for_bands: [Job], for_judges: [Job]) -> (List<Int>, List<Found>) {
  last_places = table.last_places()
  jobs = for_bands + for_judges
  work = tiles.band_count(table.entry_count) * slot(table.judge_count + 4, 0)
  var results = if work < least_parallel_work {
    jobs.map(job => run(table, last_places, job))
  } else {
    parallel.map(jobs, job => run(table, last_places, job))
  }

  var differing = List.filled(slot(table.judge_count, 0), 0)
  for found in results[..for_bands.size] {
    for index, count in found.differing { differing[index] += count }
  }

  (differing, results.split_off(for_bands.size))
}

fn run(table: PlaceTable, last_places: [u16], job: Job) -> Found {
  match job {
    :bands(first, end, tie_break) => Found {
      differing: tiles.count_bands(table, last_places, first, end, tie_break),
    }
    :rare_ties(judge) => Found.of(ties.count_rare(table, last_places[judge], judge))
    :few_ties(judge) => Found.of(ties.count_few(table, last_places[judge], judge))
    :shared_ties(judge) => Found { tied: ties.count_shared(table, last_places, judge) }
  }
}
