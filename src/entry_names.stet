// Remembers which entry was on which line, to find one that's repeated. It's a Map from key to line
// in effect, but needs only about seven bytes beside each key.
part proofs/entry_names

const separator: u8 = 0xff  // This never comes in UTF-8.
const vacant: u32 = 0

pub type EntryNames {
  // A separator for each line, and then the key of that line's entry, if it has one.
  keys: List<u8> = [separator],
  line: Size = 1,  // how many separators there are

  // A hash table of the keys' fingerprints. The keys are only searched if one of these matches.
  fingerprints: List<u32> = List.filled(64, vacant),
  pub readonly count: Size = 0,
}
  claim @keys.last() == separator and @line == separators_in(@keys)
  claim is_probed(@fingerprints)

  // The table never rules out a key that's there.
  claim every key: List<u8> {
    if is_key(key) and position_of(@keys, key) is not none { @fingerprints.has(fingerprint(key)) }
  }

pub spec fn is_key(key: [u8]) -> Bool {
  key.size > 0 and every byte in key { byte != separator }
}

pub proof fn text_has_no_separator(text: Str) {
  claim every byte in text.bytes { byte != separator }

  prove is_utf8(text.bytes)
}

// The line that a key was added with.
pub spec fn EntryNames.line_for(self, key: [u8]) -> Int? { line_in(@keys, key) }

// True if the key is new, and has been added with this line, and nothing else has changed.
pub spec fn EntryNames.adds(self, earlier: EntryNames, key: [u8], line: Int) -> Bool {
  earlier.line_for(key) is none
    and @line_for(key) == line
    and @count == earlier.count + 1
    and every other: List<u8> {
      if is_key(other) and other != key { @line_for(other) == earlier.line_for(other) }
    }
}

pub fn EntryNames.new() -> EntryNames {
  claim result.count == 0 and every key: List<u8> { result.line_for(key) is none }

  EntryNames {}
}

// Makes room for `count` entries in all, with keys as long as those so far.
pub fn EntryNames.reserve(edit self, count: Size) {
  claim @count == old @count and every key: List<u8> { @line_for(key) == (old self).line_for(key) }

  @keys.reserve(count * (@keys.size / max(@count, 1) + 4))
  grow_table(count + count / 3, edit @fingerprints)
}

pub fn EntryNames.line_of(self, key: [u8]) -> Size? {
  claim if is_key(key) { (result is none) == (@line_for(key) is none) }
  claim if result is some(line) { @line_for(key) == line }

  if @fingerprints[slot_for(@fingerprints, fingerprint(key))] == vacant {
    none
  } else {
    @search(key)
  }
}

// Adds an entry from a later line than the last one's. Returns false if it's there already.
pub inline fn EntryNames.add(edit self, key: [u8], line: Size) -> Bool {
  require not key.is_empty(), line >= @line
  proved require every byte in key { byte != separator }
  claim result == ((old self).line_for(key) is none)
  claim if result { @adds(old self, key, line) } else { self == old self }

  print = fingerprint(key)
  slot = slot_for(@fingerprints, print)
  if @fingerprints[slot] != vacant and @search(key) is not none { return false }

  put(slot, print, edit @fingerprints)
  @count += 1
  if @count * 8 > @fingerprints.size * 7 { grow_table(@count * 2, edit @fingerprints) }

  for passed in @line..line {
    invariant is_padded(@keys, old @keys) and separators_in(@keys) == passed

    @keys.push(separator)
  }

  spec padded = @keys
  @keys.extend(key)
  @keys.push(separator)
  @line = line + 1
  proof key_is_added(old @keys, padded, key, key)
  prove every other: List<u8> {
    if is_key(other) { is_found_as_before(old @keys, padded, key, other) }
  } by {
    key_is_added(old @keys, padded, key, other)
  }

  true
}

fn EntryNames.search(self, key: [u8]) -> Size? {
  claim (result is none) == (@line_for(key) is none)
  claim if result is some(line) { @line_for(key) == line }

  at = try @keys.find_bytes(concat([[separator], key, [separator]]))
  @keys[..at + 1].count(byte => byte == separator)
}

inline fn home_of(print: u32, size: Size) -> Size { Size((u64(print) << 32).mul_high(u64(size))) }

// Returns where the fingerprint is, or else where it belongs.
inline fn slot_for(table: [u32], print: u32) -> Size {
  claim is_slot_for(table, print, result)
  claim if is_probed(table) and table.has(print) { table[result] == print or print == vacant }

  var slot = home_of(print, table.size)
  while table[slot] != vacant and table[slot] != print {
    slot = if slot + 1 == table.size { 0 } else { slot + 1 }
  }

  slot
}

inline fn put(slot: Size, print: u32, edit table: [u32]) {
  proved require is_probed(table) and is_slot_for(table, print, slot)
  claim is_probed(table) and table.has(print) and keeps_prints(table, old table)

  table[slot] = print
}

fn grow_table(size: Size, edit table: List<u32>) {
  proved require is_probed(table)
  claim is_probed(table) and keeps_prints(table, old table)

  if size <= table.size { return }
  var larger = List.filled(size, vacant)
  for print in table {
    if print != vacant { put(slot_for(larger, print), print, edit larger) }
  }

  table = larger
}

inline fn fingerprint(key: [u8]) -> u32 {
  claim result != vacant
  claim never panics
  claim terminates

  var hash = u64(key.size), at: Size = 0
  while key.size - at > 8 {
    hash = mix(hash ^ key.load_le64(at))
    at += 8
  }

  last = if key.size >= 8 { key.load_le64(key.size - 8) } else { key.load_le64_padded() }
  max(u32(mix(mix(hash ^ last)) >> 32), vacant + 1)
}

inline fn mix(word: u64) -> u64 {
  factor: u64 = 0x9e37_79b9_7f4a_7c15
  (word *% factor) ^ word.mul_high(factor)
}
