// The places that one judge used. Only their order matters, so they can be renumbered from 1.
part proofs/scale

import ./tally { Place }

pub type Scale =
  | dense(used: List<u64>, used_before: List<u32>)  // a bit for each place, and a count by word
  | sparse(List<Place>)                             // in order

// Every place has to be below `end`.
pub inline fn Scale.of(entry_count: Size, end: Size, place_of: fn(Size) -> Place) -> Scale {
  claim every entry in 0..entry_count { result.counts(place_of(entry)) }

  if end > max(1 << 16, 64 * entry_count) {
    var places = List.filled_by(entry_count, entry => place_of(entry))
    places.sort()
    places.dedup()
    prove every entry in 0..entry_count { Scale.sparse(places).counts(place_of(entry)) } by {
      sparse_counts(places, place_of(entry))
    }

    return :sparse(places)
  }

  var used = List<u64>()
  for entry in 0..entry_count {
    invariant every done in 0..entry { is_used(used, place_of(done)) }

    place = Int(place_of(entry))
    if place / 64 >= used.size { used.grow_to(place / 64 + 1, 0) }
    used[place / 64] |= u64(1) << (place % 64)
  }

  var used_before: List<u32> = [0]
  for word, bits in used {
    invariant used_before.size == word + 1 and adds_up(used[..word], used_before)

    used_before.push(used_before[word] + u32(bits.count_ones()))
  }

  prove every entry in 0..entry_count {
    Scale.dense(used, used_before).counts(place_of(entry))
  } by {
    dense_counts(used, used_before, place_of(entry))
  }

  :dense(used, used_before)
}

pub fn Scale.place_count(self) -> Size {
  match self {
    :dense(used, used_before) => used_before[used.size]
    :sparse(places) => places.size
  }
}

// Returns 1 for the judge's best place, 2 for the next best, and so on.
pub inline fn Scale.number_of(self, place: Place) -> Size {
  claim result == @number(place)

  match self {
    :dense(used, used_before) => {
      word = Int(place) / 64
      used_before[word] + (used[word] <<% (63 - Int(place) % 64)).count_ones()
    }
    :sparse(places) => places.partition_point(other => other <= place)
  }
}

pub spec fn Scale.number(self, place: Int) -> Int {
  opaque

  if place < 1 { return 0 }
  match self {
    :dense(used, used_before) =>
      (used_before.get(place / 64) else 0) + ones_to(used.get(place / 64) else 0, place % 64)
    :sparse(places) => places.partition_point(other => other <= place)
  }
}

// True if the place has a number of its own, above 0 and above those of all the better places.
pub spec fn Scale.counts(self, place: Int) -> Bool {
  @number(place) >= 1 and every better in 1..place { @number(better) < @number(place) }
}
