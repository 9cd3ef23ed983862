// Why a scale numbers the places that it was made from in order.
part of scale

spec fn ones_to(word: u64, bit: Int) -> Int {
  if 0 <= bit < 64 { (word <<% (63 - bit)).count_ones() } else { 0 }
}

spec fn is_used(used: [u64], place: Int) -> Bool {
  place >= 1 and has_bit(used.get(place / 64) else 0, place % 64)
}

spec fn adds_up(used: [u64], used_before: [u32]) -> Bool {
  used_before.size == used.size + 1 and every word, bits in used {
    used_before[word + 1] == used_before[word] + bits.count_ones()
  }
}

proof fn next_bit_is_counted(word: u64, bit: Int) {
  require 0 <= bit < 64
  claim ones_to(word, bit) == ones_to(word, bit - 1) + Int(has_bit(word, bit))
}

proof fn dense_rises(used: List<u64>, used_before: List<u32>, better: Int, place: Int) {
  require adds_up(used, used_before), 1 <= better < place < 64 * used.size
  decreases place
  claim Scale.dense(used, used_before).number(better) + Int(is_used(used, place))
    <= Scale.dense(used, used_before).number(place)

  next_bit_is_counted(used[place / 64], place % 64)
  if better < place - 1 { dense_rises(used, used_before, better, place - 1) }
}

proof fn dense_counts(used: List<u64>, used_before: List<u32>, place: Int) {
  require adds_up(used, used_before), is_used(used, place)

  spec scale = Scale.dense(used, used_before)
  claim scale.counts(place)

  next_bit_is_counted(used[place / 64], place % 64)
  prove every better in 1..place { scale.number(better) < scale.number(place) } by {
    dense_rises(used, used_before, better, place)
  }
}

proof fn sparse_counts(places: List<Place>, place: Place) {
  require places.has(place),
    every j, later in places {
      every i in 0..j { places[i] <= later }
    }

  claim Scale.sparse(places).counts(place)
}
