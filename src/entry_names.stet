// Remembers which entry was on which line, to find one that's repeated. It's a Map from key to line
// in effect, but needs only about seven bytes beside each key.

const separator: u8 = 0xff  // This never comes in UTF-8.
const vacant: u32 = 0

pub type EntryNames {
  // A separator for each line, and then the key of any entry that began on it.
  keys: List<u8> = [separator],
  line: Size = 1,  // how many separators there are

  // A hash table of the keys' fingerprints. The keys are only searched if one of these matches.
  fingerprints: List<u32> = List.filled(64, vacant),
  count: Size = 0,
}

pub fn EntryNames.new() -> EntryNames { EntryNames {} }

// Makes room for `count` entries in all, with keys as long as those so far.
pub fn EntryNames.reserve(edit self, count: Size) {
  @keys.reserve(count * (@keys.size / max(@count, 1) + 4))
  @grow_table(count + count / 3)
}

pub fn EntryNames.line_of(self, key: [u8]) -> Size? {
  if @fingerprints[@slot_for(fingerprint(key))] == vacant { none } else { @search(key) }
}

// Adds an entry from a later line than the last one's. Returns false if it's there already.
pub inline fn EntryNames.add(edit self, key: [u8], line: Size) -> Bool {
  require not key.is_empty(), line >= @line

  print = fingerprint(key)
  slot = @slot_for(print)
  if @fingerprints[slot] != vacant and @search(key) is not none { return false }

  @fingerprints[slot] = print
  @count += 1
  if @count * 8 > @fingerprints.size * 7 { @grow_table(@count * 2) }

  for _ in @line..line { @keys.push(separator) }
  @keys.extend(key)
  @keys.push(separator)
  @line = line + 1
  true
}

fn EntryNames.search(self, key: [u8]) -> Size? {
  at = try @keys.find_bytes(concat([[separator], key, [separator]]))
  @keys[..at + 1].count(byte => byte == separator)
}

// Returns where the fingerprint is, or else where it belongs.
inline fn EntryNames.slot_for(self, print: u32) -> Size {
  var slot = Size((u64(print) << 32).mul_high(u64(@fingerprints.size)))
  while @fingerprints[slot] != vacant and @fingerprints[slot] != print {
    slot = if slot + 1 == @fingerprints.size { 0 } else { slot + 1 }
  }

  slot
}

fn EntryNames.grow_table(edit self, size: Size) {
  if size <= @fingerprints.size { return }
  for print in replace(edit @fingerprints, List.filled(size, vacant)) {
    if print != vacant { @fingerprints[@slot_for(print)] = print }
  }
}

inline fn fingerprint(key: [u8]) -> u32 {
  var hash = u64(key.size), at: Size = 0
  while key.size - at > 8 {
    hash = mix(hash ^ key.load_le64(at))
    at += 8
  }

  last = if key.size >= 8 { key.load_le64(key.size - 8) } else { key.load_le64_padded() }
  max(u32(mix(mix(hash ^ last)) >> 32), vacant + 1)
}

inline fn mix(word: u64) -> u64 {
  factor: u64 = 0x9e37_79b9_7f4a_7c15
  (word *% factor) ^ word.mul_high(factor)
}
