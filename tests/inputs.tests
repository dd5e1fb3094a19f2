// Makes the crews and rows that the tests in this folder run.
import handicap { Crew, Handicap, Row, Scope }
import random

// ---- Fixed allowances ----

const categories: List<Text> = ["A", "D"]
const boat_classes: List<Text> = ["1x", "8+"]

// The ranges are narrow, so that most fields have ties and exact halves.
pub type Allowance = Int where -20 <= it <= 20
pub type Gap = Int where 0 <= it <= 40
pub data Entry { is_older: Bool, is_eight: Bool, gap_ms: Gap }

pub fn handicaps_of(allowances: [Allowance; 4]) -> List<Handicap> {
  List.filled_by(4, at => Handicap {
    category: categories[at / 2],
    boat_class: boat_classes[at % 2],
    allowance_ms: allowances[at],
  })
}

pub fn crew_of(bow: Int, entry: Entry) -> Crew {
  Crew {
    bow,
    category: categories[Int(entry.is_older)],
    boat_class: boat_classes[Int(entry.is_eight)],
    raw_ms: 240_000 + entry.gap_ms,
  }
}

// Each of these spoils a crew or a row that's picked at random. There are only a few at a time, or
// the first kind of refusal would hide the others.
pub type Slip =
  | reuse_bow
  | no_time
  | tiny_time(Allowance)
  | unknown_class
  | drop_row
  | repeat_row
  | add_row(Allowance)

pub type Slips = List<Slip> where it.size <= 4

// ---- Published rows ----

pub type Factor = Int where 100_000 <= it <= 2_000_000
pub type Per1000m = Int where -1_000_000 <= it <= 1_000_000
pub type Length = Int where 1 <= it <= 1_000_000
pub data Parts { factor: Factor, ms_per_1000m: Per1000m, fixed_ms: Int }

// The labels are the same in both lists, so that a category can be mistaken for a class.
pub const scopes: List<Scope> = [
  :category(""),
  :category("D"),
  :boat_class(""),
  :boat_class("D"),
  :pair("", "D"),
]

pub fn row_with(scope: Scope, parts: Parts) -> Row {
  Row {
    scope,
    factor_millionths: parts.factor,
    allowance_ms_per_1000m: parts.ms_per_1000m,
    allowance_ms: parts.fixed_ms,
  }
}

pub fn crew_of_each_pair(raw_ms: Int) -> List<Crew> {
  labels: List<Text> = ["", "D"]
  List.filled_by(4, bow => Crew {
    bow,
    category: labels[bow / 2],
    boat_class: labels[bow % 2],
    raw_ms,
  })
}

// ---- Capitals ----

pub fn respelled(label: Str, edit rng: random.Rng) -> Text {
  var text = ""
  for letter in label.chars {
    text.add(if rng.below(2) == 0 { "{letter}".upper_ascii() } else { "{letter}".lower_ascii() })
  }

  text
}
