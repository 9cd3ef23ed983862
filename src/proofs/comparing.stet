// Why comparing digits by their steps compares the places.
part of comparing

spec fn has_places(digits: Digits, table: PlaceTable, entry: Int, number: Int) -> Bool {
  every k in 0..group_size { digits.place(k) == table.at(entry, number * group_size + k) }
}

spec fn steps_of(steps: [Bits], step_count: Size, judge: Int) -> [Bits] {
  start = judge * step_count
  if 0 <= start <= steps.size - step_count { steps[start..start + step_count] } else { [] }
}

spec fn is_marked(place: Int, step: Int) -> Bool {
  if step < middle_steps { return place % radix >= step }
  if step < top_steps { return place / radix % radix >= step - middle_steps }
  place / (radix * radix) >= step - top_steps
}

spec fn are_steps(steps: [Bits], table: PlaceTable, start: Int, judge: Int) -> Bool {
  opaque

  steps.size > top_steps and every step, bits in steps {
    every lane in 0..tile_size {
      bit(bits, lane) == is_marked(lane_place(table, start, lane, judge), step)
    }
  }
}

spec fn by_step(steps: [Bits], step: Int, lane: Int, was_behind: Bool) -> Bool {
  0 <= step < steps.size - 1
    and (bit(steps[step + 1], lane) or (bit(steps[step], lane) and was_behind))
}

spec fn by_steps(steps: [Bits], digits: Digits, column: Int, lane: Int, on_tie: Bool) -> Bool {
  if not (0 <= column < group_size) { return false }
  by_low = by_step(steps, digits.low[column], lane, on_tie)
  by_middle = by_step(steps, middle_steps + digits.middle[column], lane, by_low)
  by_step(steps, top_steps + digits.top[column], lane, by_middle)
}

proof fn steps_compare(
  steps: [Bits],
  table: PlaceTable,
  start: Int,
  judge: Int,
  digits: Digits,
  column: Int,
) {
  require are_steps(steps, table, start, judge), 0 <= column < group_size
  require top_steps + digits.top[column] + 1 < steps.size
  claim every lane in 0..tile_size {
    by_steps(steps, digits, column, lane, false)
      == (lane_place(table, start, lane, judge) > digits.place(column))
  }

  claim every lane in 0..tile_size {
    by_steps(steps, digits, column, lane, true)
      == (lane_place(table, start, lane, judge) >= digits.place(column))
  }
}
