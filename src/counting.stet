// Tallies every pair of judges at once, on all the cores.
//
// ./tiles compares the entries with SIMD, and counts the pairs on which two judges' verdicts differ
// once their ties are broken. ./ties finds what it takes to put those ties back.
import parallel
import ./band_sums { slot }
import ./consensus
import ./place_table { PlaceTable }
import ./tally { Tally, plain_tally }
import ./outcomes { Outcomes }
import ./rare_ties
import ./ties
import ./tiles

const least_job_bands = 30          // A job has to be worth setting up.
const least_parallel_work = 30_000  // Below this many bands times slots, threads cost more.

// How many others an entry is usually tied with
const few_partners = 12
const many_partners = 100

// The sizes at which the way of counting changes. Tests pass small ones.
data Limits {
  most_places: u16 = u16.max_value(),  // how many different places fit in a narrow table
  large_show: Size = 6000,             // From this many entries, it pays to put them in order.
}

type Job = bands(first: Size, end: Size) | rare_ties(judge: Size) | common_ties(judge: Size)
type Found = differing(by_slot: List<Size>) | ties(Outcomes)

// Threads take a while to start, and are kept for later loops. After this they start in the
// background, and are ready by the time that there's something to count.
pub fn start_threads() {
  parallel.each_index(4, _ => {})
}

// Returns the tally of judges a and b as `result[a][b]`.
pub fn tally_table(take table: PlaceTable) -> List<List<Tally>> {
  tested claim same as plain_tally_table

  tally_within(table, Limits {})
}

fn plain_tally_table(take table: PlaceTable) -> List<List<Tally>> {
  rankings = List.filled_by(table.judge_count, judge => table.ranking(judge))
  rankings.map(first => rankings.map(second => plain_tally(first, second)))
}

fn tally_within(take table: PlaceTable, limits: Limits) -> List<List<Tally>> {
  is_large = table.entry_count >= limits.large_show
  partners = ties.usual_partners(table)
  if is_large or partners >= many_partners or not table.is_narrow() {
    if not table.renumber(limits.most_places) { return tally_in_parts(table, limits) }
  }

  if is_large { consensus.sort(edit table) }

  // The way for rare ties takes more memory, which wouldn't pay in a large show.
  counts = count(table, is_large, not is_large and partners < few_partners)
  List.filled_by(table.judge_count, a => {
    List.filled_by(table.judge_count, b => counts.tally(a, b, table.entry_count))
  })
}

// Deals the entries into parts so small that any two of them fit in a narrow table. Tallying each
// two together counts a pair from different parts once, and a pair from one part `others` times.
fn tally_in_parts(table: PlaceTable, limits: Limits) -> List<List<Tally>> {
  parts = table.entry_count.ceil_div(limits.most_places / 2)
  others = parts - 1
  var total = List.filled(table.judge_count, List.filled(table.judge_count, Tally {}))
  for first in 0..parts {
    for second in 0..first {
      both = table.filter(entry => entry % parts == first or entry % parts == second)
      add_tallies(edit total, tally_within(both, limits), 1)
    }
  }

  for part in 0..parts {
    alone = table.filter(entry => entry % parts == part)
    add_tallies(edit total, tally_within(alone, limits), 1 - others)
  }

  total
}

fn add_tallies(edit total: [List<Tally>], more: [List<Tally>], times: Int) {
  for a, row in more {
    for b, counts in row {
      edit sum = total[a][b]
      sum.alike += times * counts.alike
      sum.reversed += times * counts.reversed
      sum.tied_by_first += times * counts.tied_by_first
      sum.tied_by_second += times * counts.tied_by_second
      sum.tied_by_both += times * counts.tied_by_both
    }
  }
}

data Counts {
  reversed: List<Int>,  // by slot
  by_judge: List<Outcomes>,
}

fn Counts.tally(self, a: Size, b: Size, entry_count: Size) -> Tally {
  (high, low) = (max(a, b), min(a, b))
  reversed = if a == b { 0 } else { @reversed[slot(high, low)] }
  tied_by_both = @by_judge[high].tied[low]
  tied_by_first = @by_judge[a].tied[a] - tied_by_both
  tied_by_second = @by_judge[b].tied[b] - tied_by_both
  pair_count = entry_count * (entry_count - 1) / 2
  alike = pair_count - reversed - tied_by_first - tied_by_second - tied_by_both
  Tally { alike, reversed, tied_by_first, tied_by_second, tied_by_both }
}

fn count(table: PlaceTable, is_large: Bool, are_ties_rare: Bool) -> Counts {
  var jobs = band_jobs(table)
  for judge in 0..table.judge_count {
    jobs.push(if are_ties_rare { :rare_ties(judge) } else { :common_ties(judge) })
  }

  var reversed = List.filled(slot(table.judge_count, 0), 0), by_judge = List<Outcomes>()
  for found in take run_all(table, is_large, jobs) {
    match take found {
      :differing(by_slot) => for index, pairs in by_slot { reversed[index] += pairs }
      :ties(of_judge) => by_judge.push(of_judge)
    }
  }

  // Ties were broken in favor of the earlier entry. So beside the reversals, the verdicts differed
  // on the pairs that one judge tied and the other has with the later entry ahead.
  for a in 0..table.judge_count {
    for b in 0..a {
      reversed[slot(a, b)] -= by_judge[a].later_ahead[b] + by_judge[b].later_ahead[a]
    }
  }

  Counts { reversed, by_judge }
}

// Cuts the bands finely enough to keep the cores busy. But every job's counts are kept until the
// end, so there are fewer jobs if there are very many judges.
fn band_jobs(table: PlaceTable) -> List<Job> {
  bands = tiles.band_count(table.entry_count)
  most = (30_000 / (slot(table.judge_count, 0) + 1)).clamp(8, 64)
  job_count = (bands / least_job_bands).clamp(1, most)
  List.filled_by(job_count, job => :bands(bands * job / job_count, bands * (job + 1) / job_count))
}

fn run_all(table: PlaceTable, is_large: Bool, jobs: [Job]) -> List<Found> {
  last_places = table.last_places()
  work = tiles.band_count(table.entry_count) * slot(table.judge_count + 4, 0)
  if work < least_parallel_work {
    return jobs.map(job => run(table, last_places, is_large, job))
  }

  parallel.map(jobs, job => run(table, last_places, is_large, job))
}

fn run(table: PlaceTable, last_places: [u16], is_large: Bool, job: Job) -> Found {
  match job {
    :bands(first, end) => :differing(tiles.count_bands(table, last_places, is_large, first, end))
    :rare_ties(judge) => :ties(rare_ties.count(table, last_places[judge], judge))
    :common_ties(judge) => :ties(ties.count_common(table, last_places, judge))
  }
}
