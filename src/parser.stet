// Cuts the scorecards into lines and cells as they arrive, so that the whole file needn't be in
// memory. ./header reads the first row, and ./contest_rows or ./class_rows reads the others.
import csv
import ./cells { is_blank }
import ./class_rows { ClassRows }
import ./contest_rows { ContestRows }
import ./header { Header }
import ./mistakes { Mistake, Problem }
import ./scorecards { Scorecards, max_judges }
import ./simple_places

const sample_share = 16  // Room is made for a file's entries once one part in this many is read.
const spaces_allowed = csv.Leniency { trim_around_quotes: true }

type Stage = before_header | without_classes(ContestRows) | with_classes(ClassRows)

pub type Parser {
  input_size: Size?,  // if it's known, until it has been used to make room
  bytes_read: Size = 0,
  lines_read: Size = 0,
  stage: Stage = :before_header,
}
  claim @stage.judge_count() <= max_judges

spec fn Stage.judge_count(self) -> Int {
  match self {
    :before_header => 0
    :without_classes(rows) => rows.judges.size
    :with_classes(rows) => rows.judges.size
  }
}

pub fn Parser.new(input_size: Size?) -> Parser { Parser { input_size } }

// Reads as many lines as it can, and returns how many bytes they took. Pass the rest again, with
// whatever follows it. It leaves a line that's too near the end to read quickly. It also leaves one
// that has a mistake, since only `finish` can tell whether all the rest is UTF-8.
//
// The whole loop is `simd`, since entering such a function for each empty or unusual row is slower.
pub simd fn Parser.read_lines(edit self, bytes: [u8]) -> Size {
  var at: Size = 0
  loop {
    if edit @stage is :without_classes(rows) {
      at = rows.read_simple_rows(bytes, at, edit @lines_read)
    }

    end = at + (bytes[at..].find('\n') else break) + 1
    if end + simple_places.margin > bytes.size { break }
    text = bytes[at..end].utf8() else break
    @read_line(text) catch _ { break }
    at = end
  }

  @bytes_read += at
  @make_room()
  at
}

// Lists that grow by doubling would touch twice the memory, so guess how many entries are coming.
// The guess waits for a fair sample, since any part of the file may be nothing but empty rows.
fn Parser.make_room(edit self) {
  size = @input_size else return
  if edit @stage is :without_classes(rows) {
    if rows.entry_count() == 0 or @bytes_read < size / sample_share { return }
    rows.reserve(rows.entry_count() * (size / @bytes_read + 1))
    @input_size = none
  }
}

// Reads all the rest of the input.
pub fn Parser.finish(take self, rest: [u8]) -> Scorecards {
  claim if succeeds {
    match result {
      :without_classes(contest) => contest.judges.size <= max_judges
      :with_classes(judges, _) => judges.size <= max_judges
    }
  }

  var text = rest.utf8()
    else fail Mistake { line: @lines_read + first_line_not_utf8(rest), problem: :not_utf8 }

  while text.find('\n') is some(end) {
    @read_line(text[..end + 1])
    text = text[end + 1..]
  }

  @read_line(text)
  match take @stage {
    :before_header => fail Mistake { line: none, problem: :no_header }
    :without_classes(rows) if rows.entry_count() >= 2 => rows.into_scorecards()
    :with_classes(rows) if rows.entry_count() >= 2 => rows.into_scorecards()
    :without_classes(_) | :with_classes(_) => fail Mistake { line: none, problem: :too_few_entries }
  }
}

fn first_line_not_utf8(bytes: [u8]) -> Size {
  at = bytes.find_invalid_utf8() else panic("the caller found that it isn't UTF-8")
  bytes[..at].count(byte => byte == '\n') + 1
}

// Reads the next line, with its ending if it has one. A line with a mistake changes nothing.
fn Parser.read_line(edit self, text: Str) {
  // The CSV reader never sees a second line, so no quote can join it to this one.
  proved require every at in 0..text.size - 1 { text[at] != '\n' }

  // The CSV reader drops a byte-order mark at its start, which is the start of the line.
  strict = csv.repair(text, ',', spaces_allowed)
  var reader = csv.reader(strict, ',')
  line = @lines_read + 1
  {
    if reader.next() and not is_empty_row(reader.row) { @stage.read_row(reader.row, line) }
  } catch e {
    match e {
      csv.ParseError(error) => fail Mistake { line, problem: :not_csv(error.kind) }
      Problem(problem) => fail Mistake { line, problem }
    }
  }

  @lines_read = line
}

// A spreadsheet saves an empty row as a line of commas.
fn is_empty_row(row: [Text]) -> Bool { row.all(cell => is_blank(cell)) }

fn Stage.read_row(edit self, row: [Text], line: Size) {
  proved require not row.is_empty()

  match edit self {
    :before_header => self = Stage.after(Header.read(row))
    :without_classes(rows) => rows.read_entry(row, line)
    :with_classes(rows) => rows.read_entry(row, line)
  }
}

fn Stage.after(take header: Header) -> Stage {
  if header.has_classes {
    :with_classes(ClassRows.new(take header.judges))
  } else {
    :without_classes(ContestRows.new(take header.judges))
  }
}
