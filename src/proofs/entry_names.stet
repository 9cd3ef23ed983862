// Why a key is found exactly if it was added, whatever the fingerprints are.
part of entry_names

// True if going round the table from `home` to `slot` passes `other` first.
spec fn is_between(home: Int, other: Int, slot: Int) -> Bool {
  if home <= slot { home <= other < slot } else { other >= home or other < slot }
}

spec fn home_in(table: [u32], print: u32) -> Int {
  if table.size <= 1 << 48 { home_of(print, table.size) } else { 0 }
}

// No fingerprint has a vacant slot between its home and itself.
spec fn is_probed(table: [u32]) -> Bool {
  every slot, print in table {
    every other in 0..table.size {
      if print != vacant and is_between(home_in(table, print), other, slot) {
        table[other] != vacant
      }
    }
  }
}

spec fn passes_over(table: [u32], print: u32, slot: Int) -> Bool {
  every other in 0..table.size {
    if is_between(home_in(table, print), other, slot) {
      table[other] != vacant and table[other] != print
    }
  }
}

spec fn is_slot_for(table: [u32], print: u32, slot: Int) -> Bool {
  0 <= slot < table.size
    and (table[slot] == vacant or table[slot] == print)
    and passes_over(table, print, slot)
}

spec fn keeps_prints(table: [u32], earlier: [u32]) -> Bool {
  every print in earlier { print == vacant or table.has(print) }
}

spec fn separators_in(keys: [u8]) -> Int { keys.count(byte => byte == separator) }

spec fn framed(key: [u8]) -> [u8] { [separator] + key + [separator] }

spec fn position_of(keys: [u8], key: [u8]) -> Int? { keys.find_bytes(framed(key)) }

spec fn line_in(keys: [u8], key: [u8]) -> Int? {
  at = try position_of(keys, key)
  separators_in(keys[..at + 1])
}

// True if only separators have been added.
spec fn is_padded(keys: [u8], earlier: [u8]) -> Bool {
  keys.size >= earlier.size > 0
    and keys[..earlier.size] == earlier
    and every i in earlier.size - 1..keys.size { keys[i] == separator }
}

spec fn is_found_as_before(before: [u8], padded: [u8], key: [u8], other: [u8]) -> Bool {
  after = padded + key + [separator]
  if other == key and position_of(before, key) is none {
    position_of(after, key) == padded.size - 1 and line_in(after, key) == separators_in(padded)
  } else {
    position_of(after, other) == position_of(before, other)
      and line_in(after, other) == line_in(before, other)
  }
}

// A key has no separator in it, so it can't be made up of parts of others.
proof fn only_the_key_is_new(before: [u8], padded: [u8], key: [u8], other: [u8], at: Int) {
  require is_padded(padded, before), is_key(key), is_key(other)

  spec after = padded + key + [separator]
  claim appears_at(after, framed(other), at)
    == (appears_at(before, framed(other), at) or (at == padded.size - 1 and other == key))
}

proof fn key_is_added(before: [u8], padded: [u8], key: [u8], other: [u8]) {
  require is_padded(padded, before), is_key(key), is_key(other)

  spec after = padded + key + [separator]
  claim is_found_as_before(before, padded, key, other)
  claim separators_in(after) == separators_in(padded) + 1

  prove every at in 0..after.size + 1 {
    appears_at(after, framed(other), at)
      == (appears_at(before, framed(other), at) or (at == padded.size - 1 and other == key))
  }

  only_the_key_is_new(before, padded, key, other, padded.size - 1)
}
