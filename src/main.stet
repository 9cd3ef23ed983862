// The command line, the files and the exit codes. No other module uses a port.
import cli
import io
import system
import ./closest { PairLimit }
import ./counting
import ./invented
import ./mistakes { Mistake }
import ./one_class { WrongClass }
import ./parser { Parser }
import ./report
import ./scorecards { Scorecards }
import ./tally_sheet

const large_file_size = 100_000  // Counting a show of this many bytes takes threads.

// Shows which of a flower show's judges rank the entries alike, and who stands apart.
// The scorecards are a CSV file. Its first row is "Entry" and the judges' names, and each
// other row is an entry's name and its place from each judge. Equal places are a tie.
// For a show in classes, begin the first row with "Class", and each other row with its class.
// A class's panel is the judges who placed its first entry, and the others leave its cells
// blank. Entries are only compared within their class. Two judges' counts are added up over
// the classes that both judged, so larger classes weigh more.
type Command =
  // print the table of agreement, and what it shows
  | report(scorecards: cli.FileOrDash, Selection, Layout)
  | tallies(scorecards: cli.FileOrDash, Selection)  // print each pair of judges' counts, as CSV
  | invent(Invention)                               // print the scorecards of a made-up show

data Selection {
  class: Text?,  // only this class, as if it were the whole show
}

data Layout {
  // name the N closest pairs, or fewer if pairs with equal scores don't all fit
  closest: PairLimit?,
}

data Invention {
  judges: Int = 30,                // how many judges (2 to 1,000)
  entries: invented.Count = 2000,  // how many entries, up to 10,000,000 divided by the judges
  seed: Int = 1,                   // the same seed gives the same show
}
  where 2 <= judges <= scorecards.max_judges, "--judges must be 2 to 1,000",
    entries <= invented.max_places / judges, "judges times entries may be at most 10,000,000"

Command is cli.Cli
Selection is cli.Cli { class as "--class NAME" }
Layout is cli.Cli { closest as "--closest N" }
Invention is cli.Cli

fn Invention.show(self) -> invented.Show { invented.show(@judges, @entries, @seed) }

fn read_show(file: cli.FileOrDash) -> Scorecards {
  var input = io.reader_or_stdin(file.path())
  if (input.size() else 0) >= large_file_size { counting.start_threads() }

  var parser = Parser.new(input.size()), wanted = 1
  while input.fill(wanted) >= wanted {
    input.skip(parser.read_lines(input.buffered()))

    // Doubling keeps what the parser left from being gone over many times.
    wanted = 2 * input.buffered().size + 1
  }

  parser.finish(input.buffered())
}

fn Selection.of(self, take cards: Scorecards) -> Scorecards {
  if @class is some(name) { one_class.scorecards_of(cards, name) } else { cards }
}

fn output_of(command: Command) -> Text {
  match command {
    :report(file, selection, layout) => report.write(selection.of(read_show(file)), layout.closest)
    :tallies(file, selection) => tally_sheet.write(selection.of(read_show(file)))
    :invent(wanted) => wanted.show().to_csv()
  }
}

fn report_error(exit_code: u8, message: Str) -> u8 {
  io.report(exit_code, "judges: {system.unquoted_line(message)}")
}

fn main() -> u8 {
  command = cli.read<Command>("judges") catch e { return cli.report(e) }
  output = output_of(command) catch e {
    return match e {
      Mistake(mistake) => report_error(1, mistake.message())
      WrongClass(wrong) => report_error(2, wrong.message())
      io.Error(error) => report_error(2, "{error}")
    }
  }

  io.with_stdout(add => add(output)) catch e {
    return report_error(3, "the output is incomplete: {e}")
  }

  0
}
