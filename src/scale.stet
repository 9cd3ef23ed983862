// The places that one judge used. Only their order matters, so they can be renumbered from 1.
import ./tally { Place }

pub type Scale =
  | dense(used: List<u64>, used_before: List<u32>)  // a bit for each place, and a count by word
  | sparse(List<Place>)                             // in order

// Every place has to be below `end`.
pub inline fn Scale.of(entry_count: Size, end: Size, place_of: fn(Size) -> Place) -> Scale {
  if end > max(1 << 16, 64 * entry_count) {
    var places = List.filled_by(entry_count, entry => place_of(entry))
    places.sort()
    places.dedup()
    return :sparse(places)
  }

  var used = List<u64>()
  for entry in 0..entry_count {
    place = Int(place_of(entry))
    if place / 64 >= used.size { used.grow_to(place / 64 + 1, 0) }
    used[place / 64] |= u64(1) << (place % 64)
  }

  var used_before: List<u32> = [0]
  for word, bits in used { used_before.push(used_before[word] + u32(bits.count_ones())) }
  :dense(used, used_before)
}

pub fn Scale.place_count(self) -> Size {
  match self {
    :dense(used, used_before) => used_before[used.size]
    :sparse(places) => places.size
  }
}

// Returns 1 for the judge's best place, 2 for the next best, and so on.
pub inline fn Scale.number_of(self, place: Place) -> Size {
  match self {
    :dense(used, used_before) => {
      word = Int(place) / 64
      used_before[word] + (used[word] <<% (63 - Int(place) % 64)).count_ones()
    }
    :sparse(places) => places.partition_point(other => other <= place)
  }
}
