// Kendall's tau-b. It's worked out in whole numbers, so equal agreements get equal scores.
import ./tally { Place, Tally, are_identical, are_opposite, plain_tally }

pub type Billionths = Decimal(9)
pub type Score = Billionths where -1 <= it <= 1

const one = 1_000_000_000  // in a Score's units

// How many pairs of entries a judge didn't tie.
pub fn ordered_by_first(counts: Tally) -> Int {
  counts.alike + counts.reversed + counts.tied_by_second
}

pub fn ordered_by_second(counts: Tally) -> Int {
  counts.alike + counts.reversed + counts.tied_by_first
}

// Returns (alike - reversed) / sqrt(ordered by first * ordered by second), cut to nine places, or
// none if a judge tied everything.
pub fn score(counts: Tally) -> Score? {
  spec lead = counts.alike - counts.reversed
  spec product = (counts.pair_count() - counts.tied_by_first - counts.tied_by_both)
    * (counts.pair_count() - counts.tied_by_second - counts.tied_by_both)
  claim never panics
  claim (result is none) == (product == 0)
  claim if result is some(tau) {
    is_cut_root(tau.units.abs(), lead * lead * one * one, product)
  }

  claim if result is some(tau) { tau.units * lead >= 0 }

  net = counts.alike - counts.reversed
  denominator = i128(ordered_by_first(counts)) * ordered_by_second(counts)
  if denominator == 0 { return none }
  root = root_in_billionths(i128(net) * net, denominator)
  Billionths.units(if net < 0 { -root } else { root })
}

fn root_in_billionths(numerator: i128, denominator: i128) -> Int {
  require 0 <= numerator <= denominator, denominator >= 1
  claim never panics
  claim 0 <= result <= one
  claim is_cut_root(result, numerator * one * one, denominator)

  squared = i128(one * one).mul_div(numerator, denominator, :floor) else never
  Int(squared).isqrt()
}

// True if `root` is the square root of the fraction, rounded down.
pub spec fn is_cut_root(root: Int, numerator: Int, denominator: Int) -> Bool {
  root * root * denominator <= numerator < (root + 1) * (root + 1) * denominator
}

pub proof fn order_of_judges_is_ignored(first: [Place], second: [Place]) {
  require first.size == second.size
  claim if plain_tally(first, second) returns forward {
    if plain_tally(second, first) returns backward { score(forward) == score(backward) }
  }

  tally.judges_can_swap(first, second)
}

pub proof fn identical_rankings_score_one(first: [Place], second: [Place]) {
  require are_identical(first, second), first.size >= 2
  claim if plain_tally(first, second) returns counts { score(counts) is some(tau) and tau == 1 }

  tally.identical_rankings_are_all_alike(first, second)
}

pub proof fn opposite_rankings_score_minus_one(first: [Place], second: [Place]) {
  require are_opposite(first, second), first.size >= 2
  claim if plain_tally(first, second) returns counts { score(counts) is some(tau) and tau == -1 }

  tally.opposite_rankings_are_all_reversed(first, second)
}
