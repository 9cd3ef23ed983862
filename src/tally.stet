// What it means to count two judges' pairs of entries. The slow count here is the standard that the
// fast one is held to.

// Where a judge put an entry. A lower place is better, and equal places are a tie.
pub type Place = i32 where it >= 1

// How two judges treated the pairs of entries. Each pair is counted in exactly one field.
pub data Tally {
  alike: Size = 0,
  reversed: Size = 0,
  tied_by_first: Size = 0,   // and not by the second
  tied_by_second: Size = 0,  // and not by the first
  tied_by_both: Size = 0,
}

// Returns the same counts, with the second judge first.
pub fn Tally.swapped(self) -> Tally {
  Tally { ..self, tied_by_first: @tied_by_second, tied_by_second: @tied_by_first }
}

pub fn Tally.pair_count(self) -> Int {
  @alike + @reversed + @tied_by_first + @tied_by_second + @tied_by_both
}

pub type Outcome = alike | reversed | tied_by_first | tied_by_second | tied_by_both

// Compares two entries, given the places that each judge gave them.
pub fn outcome(first: (Place, Place), second: (Place, Place)) -> Outcome {
  // A pair is reversed only if each judge strictly prefers a different entry, so never on a tie.
  claim (result is :reversed) == ((first.0 - first.1) * (second.0 - second.1) < 0)
  claim (result is :alike) == ((first.0 - first.1) * (second.0 - second.1) > 0)

  match (first.0 == first.1, second.0 == second.1) {
    (true, true) => :tied_by_both
    (true, false) => :tied_by_first
    (false, true) => :tied_by_second
    (false, false) => if (first.0 < first.1) == (second.0 < second.1) { :alike } else { :reversed }
  }
}

// The number of entries before `end` that have this outcome when they're paired with `entry`.
pub spec fn pairs_with(
  first: [Place],
  second: [Place],
  kind: Outcome,
  entry: Int,
  end: Int,
) -> Int {
  if not (0 < end <= entry < min(first.size, second.size)) { return 0 }
  found = outcome((first[end - 1], first[entry]), (second[end - 1], second[entry]))
  pairs_with(first, second, kind, entry, end - 1) + Int(found == kind)
}

// The number of pairs with this outcome among the entries before `end`.
pub spec fn pairs_among(first: [Place], second: [Place], kind: Outcome, end: Int) -> Int {
  if end <= 0 { return 0 }
  pairs_among(first, second, kind, end - 1) + pairs_with(first, second, kind, end - 1, end - 1)
}

pub spec fn count_of(tally: Tally, kind: Outcome) -> Int {
  match kind {
    :alike => tally.alike
    :reversed => tally.reversed
    :tied_by_first => tally.tied_by_first
    :tied_by_second => tally.tied_by_second
    :tied_by_both => tally.tied_by_both
  }
}

// Goes through the pairs of entries one by one.
pub fn plain_tally(first: [Place], second: [Place]) -> Tally {
  require first.size == second.size
  claim every kind: Outcome {
    count_of(result, kind) == pairs_among(first, second, kind, first.size)
  }

  claim 2 * result.pair_count() == first.size * (first.size - 1)

  var tally = Tally {}
  for later in 0..first.size {
    invariant every kind: Outcome {
      count_of(tally, kind) == pairs_among(first, second, kind, later)
    }

    invariant 2 * tally.pair_count() == later * (later - 1)

    for earlier in 0..later {
      invariant every kind: Outcome {
        count_of(tally, kind)
          == pairs_among(first, second, kind, later)
            + pairs_with(first, second, kind, later, earlier)
      }

      invariant 2 * tally.pair_count() == later * (later - 1) + 2 * earlier

      match outcome((first[earlier], first[later]), (second[earlier], second[later])) {
        :alike => tally.alike += 1
        :reversed => tally.reversed += 1
        :tied_by_first => tally.tied_by_first += 1
        :tied_by_second => tally.tied_by_second += 1
        :tied_by_both => tally.tied_by_both += 1
      }
    }
  }

  tally
}

// Swapping the judges only swaps whose ties are whose.
pub proof fn judges_can_swap(first: [Place], second: [Place]) {
  require first.size == second.size
  claim if plain_tally(first, second) returns forward {
    if plain_tally(second, first) returns backward { backward == forward.swapped() }
  }

  // Swapping the judges mirrors each pair's outcome, so each count becomes the mirrored one.
  prove every kind: Outcome {
    pairs_among(first, second, kind, first.size)
      == pairs_among(second, first, mirrored(kind), first.size)
  } by {
    swapped_counts(first, second, kind, first.size)
  }
}

// True if the judges order every pair of entries the same way, and tie none.
pub spec fn are_identical(first: [Place], second: [Place]) -> Bool {
  first.size == second.size and every later in 0..first.size {
    every earlier in 0..later {
      (first[earlier] < first[later] and second[earlier] < second[later])
        or (first[earlier] > first[later] and second[earlier] > second[later])
    }
  }
}

// True if the judges order every pair of entries opposite ways, and tie none.
pub spec fn are_opposite(first: [Place], second: [Place]) -> Bool {
  first.size == second.size and every later in 0..first.size {
    every earlier in 0..later {
      (first[earlier] < first[later] and second[earlier] > second[later])
        or (first[earlier] > first[later] and second[earlier] < second[later])
    }
  }
}

pub proof fn identical_rankings_are_all_alike(first: [Place], second: [Place]) {
  require are_identical(first, second)
  claim if plain_tally(first, second) returns tally { tally.alike == tally.pair_count() }

  never_counted(first, second, :reversed, first.size)
  never_counted(first, second, :tied_by_first, first.size)
  never_counted(first, second, :tied_by_second, first.size)
  never_counted(first, second, :tied_by_both, first.size)
}

pub proof fn opposite_rankings_are_all_reversed(first: [Place], second: [Place]) {
  require are_opposite(first, second)
  claim if plain_tally(first, second) returns tally { tally.reversed == tally.pair_count() }

  never_counted(first, second, :alike, first.size)
  never_counted(first, second, :tied_by_first, first.size)
  never_counted(first, second, :tied_by_second, first.size)
  never_counted(first, second, :tied_by_both, first.size)
}

spec fn mirrored(kind: Outcome) -> Outcome {
  match kind {
    :tied_by_first => :tied_by_second
    :tied_by_second => :tied_by_first
    :alike | :reversed | :tied_by_both => kind
  }
}

proof fn swapped_counts(first: [Place], second: [Place], kind: Outcome, end: Int) {
  claim pairs_among(first, second, kind, end) == pairs_among(second, first, mirrored(kind), end)

  if end > 0 {
    swapped_counts(first, second, kind, end - 1)
    prove every n in 0..end {
      pairs_with(first, second, kind, end - 1, n)
        == pairs_with(second, first, mirrored(kind), end - 1, n)
    }
  }
}

proof fn never_counted(first: [Place], second: [Place], kind: Outcome, end: Int) {
  require (are_identical(first, second) and kind != :alike)
    or (are_opposite(first, second) and kind != :reversed)
  claim pairs_among(first, second, kind, end) == 0

  if end > 0 {
    never_counted(first, second, kind, end - 1)
    prove every n in 0..end { pairs_with(first, second, kind, end - 1, n) == 0 }
  }
}
