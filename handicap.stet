// Adjusts masters rowing times by age and boat-class handicaps, and ranks the crews.
//
// This file has the types that the whole package uses, and each job has a part of its own. A spec
// function is below the first call whose claims use it. Callers' own proofs can name any that's
// pub, so those keep their names and their meanings.

pub module

must be proved
must not panic
must terminate

part building, capitals, lookups, adjusting, ranking

// Which crews a row is for. Categories and classes are the regatta's own labels, compared exactly
// unless a table is asked to ignore capitals. A pair is a category and then a class.
pub type Scope = pair(Text, Text) | category(Text) | boat_class(Text)

Scope is Shown {
  fn text(self) -> Text {
    match self {
      :pair(category, boat_class) => "category {category}, class {boat_class}"
      :category(category) => "category {category}"
      :boat_class(boat_class) => "class {boat_class}"
    }
  }
}

const million = 1_000_000

// One row of a table, as a regatta publishes it. A crew's raw time is multiplied by the factor, so
// 923_500 means 92.35% of it. The allowances are then taken off, so a negative one adds time.
pub data Row {
  scope: Scope,
  factor_millionths: Int = million,
  allowance_ms_per_1000m: Int = 0,
  allowance_ms: Int = 0,
}

type Factor = Int where 100_000 <= it <= 2_000_000
type Per1000m = Int where -1_000_000 <= it <= 1_000_000
type Length = Int where 1 <= it <= 1_000_000

// A row's numbers, once they've been checked.
type Parts { factor: Factor = million, ms_per_1000m: Per1000m = 0, fixed_ms: Int = 0 }

fn Parts.with_scope(self, scope: Scope) -> Row {
  Row {
    scope,
    factor_millionths: @factor,
    allowance_ms_per_1000m: @ms_per_1000m,
    allowance_ms: @fixed_ms,
  }
}

// How a table matches a crew's labels with a row's. To ignore capitals it keeps an index, from a
// scope in capitals to the spelling that the organizer gave its row.
type Matching = exact | ignoring_capitals(Map<Scope, Scope>)

// A regatta's handicaps, with at most one row for each scope, and the length of its course.
pub type Table { parts: Map<Scope, Parts>, length: Length?, matching: Matching }
  claim if @length is none {
    every _, parts in @parts { parts.ms_per_1000m == 0 }
  }

// A crew that finished, and the time that it took over the course.
pub data Crew { bow: Int, category: Text, boat_class: Text, raw_ms: Int }
