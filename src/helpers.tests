import sim
import ./counting
import ./findings { Findings }
import ./place_table { PlaceTable, Rankings }
import ./tally { Tally }

pub fn rankings_in(table: PlaceTable) -> Rankings {
  List.filled_by(table.judge_count, judge => table.ranking(judge))
}

pub fn tally_all(rankings: Rankings) -> List<List<Tally>> {
  counting.tally_table(PlaceTable.of(rankings))
}

pub fn findings_of(rankings: Rankings) -> Findings { Findings.of(tally_all(rankings)) }

pub const four_classes = """
  Class,Entry,Ann,Bob,Cy,Di,Eve
  Roses,1,1,1,4,,
  Roses,2,2,3,2,,
  Sweet peas,1,1,1,,2,
  Roses,3,3,2,3,,
   ROSES ,4,4,4,1,,
  Sweet peas,2,2,1,,1,
  Sweet peas,3,3,3,,3,
  Ferns,1,1,,,,1
  Dahlias,1,,1,,1,
  Dahlias,2,,2,,2,
  Dahlias,3,,3,,4,
  Dahlias,4,,4,,3,

  """

const class_names: List<Text> = ["Roses", "Œillets", "Sweet peas", "Class"]

// Makes the cells of good rows, with the classes mixed up and spelled in various ways.
pub fn any_class_rows(judge_count: Size) -> List<List<Text>> {
  panels = List.filled_by(1 + Sim.below(4), _ => 1 + Sim.below((1 << judge_count) - 1))
  largest = sim.one_of([2, 9, 2_147_483_647])
  var rows = List<List<Text>>(), sizes = List.filled(panels.size, 0)
  for _ in 0..2 + Sim.below(14) {
    class = Sim.below(panels.size)
    name = class_names[class]
    var row: List<Text> = [sim.one_of([name, " {name.upper_ascii()} "]), "E{sizes[class]}"]
    sizes[class] += 1
    for judge in 0..judge_count {
      row.push(if (panels[class] >> judge) & 1 == 1 { "{1 + Sim.below(largest)}" } else { "" })
    }

    rows.push(row)
  }

  rows
}

pub fn class_cards(judge_count: Size, rows: [List<Text>]) -> Text {
  header = "Class,Entry" + List.filled_by(judge_count, judge => ",J{judge}").join("")
  header + rows.map(row => "\n" + row.join(",")).join("")
}
