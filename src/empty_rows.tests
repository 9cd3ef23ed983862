// Puts long and short runs of empty rows anywhere in the scorecards.
import sim
import ./helpers
import ./reading { Pieces, Source, answer, padding }

// Makes the lines of scorecards, with or without classes. Some have a repeated entry.
fn any_lines() -> List<Text> {
  var lines: List<Text> = ["Entry,Ann,Bo"]
  for entry in 0..2 + Sim.below(12) { lines.push("Rose {entry},{1 + Sim.below(9)},{1 + entry}") }
  if Sim.below(4) == 0 {
    lines = helpers.class_cards(2, helpers.any_class_rows(2)).lines().map(line => line)
  }

  if Sim.below(4) == 0 { lines.push(sim.one_of(lines[1..])) }
  lines
}

fn any_gap(size: Size) -> Text {
  sim.one_of(["\n", "\n", "\r\n", ",,\n", " ,\"\"\n"]).repeat(size)
}

// Replaces each line number in a message with that line's new one.
fn renumbered(message: Str, numbers: [Int]) -> Text {
  var text = "{message} "
  for index, number in reverse numbers {
    for end in [":", " "] {
      text = text.replace("line {index + 1}{end}", "line {number}{end}")
    }
  }

  text.trim_suffix(" ")
}

test "empty rows change only line numbers, by file or by pipe" (piece_size: u8) {
  lines = any_lines()
  var cards = "", numbers = List<Int>()
  for line in lines {
    cards.add(any_gap(sim.one_of([0, 0, 1, Sim.below(100)])))
    numbers.push(cards.count("\n") + 1)
    cards.add("{line}\n")
  }

  cards.add(any_gap(Sim.below(100)))
  expected = answer(lines.join("\n"), source: :pipe)
  for source in [Source.file, :pipe] {
    found = answer(cards, :even(Int(piece_size) + 1), source)
    if expected is :refused(mistake) {
      expect found is :refused(moved) and moved.message() == renumbered(mistake.message(), numbers)
    } else {
      expect found == expected
    }
  }
}

// Memory that grows faster than this would run out for a larger file, or a longer gap.
test "a file takes little more memory than a pipe, wherever its empty rows are" (piece_size: u8) {
  lines = any_lines()
  cut = sim.one_of([1, 2, lines.size, Sim.below(lines.size)])
  gap = any_gap(3000)
  cards = "{lines[..cut].join("\n")}\n{gap}{lines[cut..].join("\n")}" + padding
  pieces = Pieces.even(Int(piece_size) + 1)
  by_file = sim.bytes_allocated(() => { _ = answer(cards, pieces, :file) })
  by_pipe = sim.bytes_allocated(() => { _ = answer(cards, pieces, :pipe) })

  // Empty rows above an entry are remembered, for its line number.
  for_gap = if cut < lines.size { 2 * gap.size } else { 0 }
  expect by_file - by_pipe <= 50 * lines.join("\n").size + for_gap
}
