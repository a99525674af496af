// The chamber's rules, which it supplies as a file of `name = value` lines.
import ./lines { Problem }

// The order among amendments to the same text. The first two follow the text, and differ in
// whether a passage comes before or after the amendments nested in it.
pub type Order = wider_first | narrower_first | as_listed

pub type Fate = falls | stands
pub type Degree = Int where it >= 1  // An amendment to the bill has degree 1.

pub data Rules {
  max_degree: Degree,
  order: Order,
  identical_to_rejected: Fate,
  wider_than_adopted: Fate,
  rival_insertion: Fate,
}

const names: List<Text> = [
  "max_degree", "order", "identical_to_rejected", "wider_than_adopted", "rival_insertion",
]

// No rule has a default, since only the chamber can choose one.
pub fn read_rules(text: Str) -> Rules {
  settings = read_settings(text)
  Rules {
    max_degree: setting(settings, "max_degree", "a whole number, from 1 up", value => {
      Degree.of(try value.to_int())
    }),
    order: setting(settings, "order", "wider_first, narrower_first or as_listed", value => {
      Order.from_name(value)
    }),
    identical_to_rejected: fate(settings, "identical_to_rejected"),
    wider_than_adopted: fate(settings, "wider_than_adopted"),
    rival_insertion: fate(settings, "rival_insertion"),
  }
}

fn read_settings(text: Str) -> Map<Text, Text> {
  var settings = Map<Text, Text>()
  lines.each_line(text, line => {
    (before, some(value)) = line.cut('=') else fail Problem { message: "expected `name = value`" }
    name = before.trim()
    if not names.has(name) { fail Problem { message: "the rules are {names.join(", ")}" } }
    if settings.has(name) { fail Problem { message: "{name} is given twice" } }
    settings[name] = value.trim()
  })

  settings
}

fn setting<T: Plain>(settings: Map<Text, Text>, name: Str, wanted: Str, parse: fn(Str) -> T?) -> T {
  value = settings.get(name) else fail Problem { message: "{name} is missing: it can be {wanted}" }
  parse(value) else fail Problem { message: "{name} has to be {wanted}" }
}

fn fate(settings: Map<Text, Text>, name: Str) -> Fate {
  setting(settings, name, "falls or stands", value => Fate.from_name(value))
}
