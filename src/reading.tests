// Feeds scorecards to the parser, and says what came of it. Every test that reads any uses these.
import ./classes
import ./helpers { rankings_in }
import ./invented { Show }
import ./mistakes { Mistake }
import ./parser { Parser }
import ./place_table { Rankings }
import ./plain_scorecards
import ./scorecards { Scorecards }
import ./simple_places
import ./tally { Tally }

// A row within the margin of the end is left for `finish`, which never uses SIMD. These empty lines
// let every row above them be read as it arrives. There are a few to spare, for tests to damage.
pub const padding: Text = "\n".repeat(simple_places.margin + 7)

pub const byte_order_mark = "\u{feff}"
pub const unclosed = "a quote isn't closed on this line, and a cell can't hold a line break"
pub const called_entry = "an entry can't be called \"Entry\". Is the first row repeated here?"

// A file's size is known, and a pipe's isn't. A file may also grow or shrink while it's read.
pub type Source = file | pipe | resized_file(first_size: Size)

// How many bytes arrive at a time. Whatever is left after uneven pieces comes with the end.
pub type Pieces = even(size: Int) | uneven(sizes: List<Int>)

pub type Answer =
  | without_classes(judges: List<Text>, rankings: Rankings)
  | with_classes(judges: List<Text>, tallies: List<Tally>)  // by `for_each_two`
  | refused(Mistake)

// Gives the parser the input as main does.
pub fn read_cards(bytes: [u8], pieces: Pieces = :even(4096), source: Source = :file) -> Scorecards {
  input_size: Size? = match source {
    :file => bytes.size
    :pipe => none
    :resized_file(first_size) => first_size
  }

  piece_sizes = match pieces {
    :even(size) => List.filled(bytes.size.ceil_div(size), size)
    :uneven(sizes) => sizes
  }

  var parser = Parser.new(input_size), at: Size = 0, end: Size = 0
  for size in piece_sizes {
    end = min(end + size, bytes.size)
    at += parser.read_lines(bytes[at..end])
  }

  parser.finish(bytes[at..])
}

pub fn answer(bytes: [u8], pieces: Pieces = :even(4096), source: Source = :file) -> Answer {
  cards = read_cards(bytes, pieces, source) catch mistake { return :refused(mistake) }
  match cards {
    :without_classes(contest) => :without_classes(contest.judges, rankings_in(contest.places))
    :with_classes(judges, all) => {
      tallies = classes.tally_table(judges.size, all, (_, _) => {})
      :with_classes(judges, for_each_two(judges.size, (a, b) => tallies[a][b]))
    }
  }
}

pub fn plain_answer(bytes: [u8]) -> Answer {
  found = plain_scorecards.parse(bytes) catch mistake { return :refused(mistake) }
  match found {
    :without_classes(show) => :without_classes(show.judges, show.rankings)
    :with_classes(show) =>
      :with_classes(show.judges, for_each_two(show.judges.size, (a, b) => show.count(a, b)))
  }
}

fn for_each_two(judge_count: Size, tally_of: fn(Size, Size) -> Tally) -> List<Tally> {
  var tallies = List<Tally>()
  for a in 0..judge_count {
    for b in 0..judge_count {
      if a != b { tallies.push(tally_of(a, b)) }
    }
  }

  tallies
}

// Returns the message for the scorecards' mistake, or "accepted". It checks that the parser gives
// the plain reader's answer both with and without padding, which tries each route for each row.
pub fn refusal(bytes: [u8], pieces: Pieces = :even(4096)) -> Text {
  expected = plain_answer(bytes)
  expect answer(bytes, pieces) == expected
  expect answer(concat([bytes, padding]), pieces) == expected
  if expected is :refused(mistake) { mistake.message() } else { "accepted" }
}

// Returns the plain reader's show, which has the entries' names too, after the same checks.
pub fn accepted_show(bytes: [u8]) -> Show {
  expect refusal(bytes) == "accepted"
  :without_classes(show) = plain_scorecards.parse(bytes) else panic("there's a Class column")
  show
}
