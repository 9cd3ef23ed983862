// The keys that the two ways of adding a name give it.
part of simple_names

spec fn is_short_key(key: [u8], cell: [u8]) -> Bool {
  is_tidy_ascii(cell)
    and key.size == cell.size
    and every k, byte in cell { key[k] == byte.lower_ascii() }
}

spec fn is_full_key(key: [u8], cell: [u8]) -> Bool {
  cell.size <= Size.max_items() and full_key(cell) is some(text) and text.bytes == key
}

pub spec fn is_tidy_ascii(cell: [u8]) -> Bool {
  cell.size > 0
    and cell[0] != ' '
    and cell[cell.size - 1] != ' '
    and (every byte in cell { is_simple(byte) })
    and every k in 1..cell.size { cell[k - 1] != ' ' or cell[k] != ' ' }
}
