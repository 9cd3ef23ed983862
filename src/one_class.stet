// Picks out the class that --class names.
import ./scorecards { Contest, Scorecards }
import ./spelling

pub type WrongClass = missing(name: Text) | too_small(name: Text)

pub fn WrongClass.message(self) -> Text {
  match self {
    :missing(name) => "there's no class called \"{name}\""
    :too_small(name) => "the class \"{name}\" needs at least two entries and two judges"
  }
}

// Returns the scorecards that one class would have alone, with only its panel.
pub fn scorecards_of(cards: Scorecards, name: Str) -> Scorecards {
  :with_classes(judges, all) = cards else fail WrongClass.missing(name)
  key = spelling.key(name)
  class = all.first_where(other => other.key == key) else fail WrongClass.missing(name)
  if not class.can_be_compared() { fail WrongClass.too_small(name) }
  panel = class.panel.map(judge => judges[judge])
  :without_classes(Contest { judges: panel, places: class.places })
}
