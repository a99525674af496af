// What several modules' tests start from.
import ./agenda { Agenda }
import ./rules { Rules }
import ./shorthand

pub const usual_rules = Rules {
  max_degree: 3,
  order: :narrower_first,
  identical_to_rejected: :falls,
  wider_than_adopted: :stands,
  rival_insertion: :stands,
}

pub fn agenda_of(sheet: Str, rules: Rules = usual_rules) -> Agenda {
  Agenda.new(shorthand.read_sheet(sheet), rules)
}
