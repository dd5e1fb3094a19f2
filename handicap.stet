// Adjusts masters rowing times by age and boat-class handicaps, and ranks the crews.

pub module

must be proved
must not panic

// One row of a regatta's handicap table. The allowance is taken off a crew's raw time, so a
// negative one adds time. Categories and classes are the regatta's own labels, compared exactly.
pub data Handicap { category: Text, boat_class: Text, allowance_ms: Int }

// A regatta's handicaps, with at most one allowance for each category and class.
pub type Table { allowances: Map<(Text, Text), Int> }

// Two rows give different allowances to the same category and class.
pub data ConflictingHandicaps { category: Text, boat_class: Text }

ConflictingHandicaps is Shown {
  fn text(self) -> Text {
    "category {@category}, class {@boat_class} has two different handicaps"
  }
}

// Builds a table from its rows, in any order. A row may be repeated. Rows that conflict are
// refused, since choosing one would make the ranking depend on their order.
pub fn Table.new(rows: [Handicap]) -> Table fails ConflictingHandicaps {
  claim fails == any a in rows {
    any b in rows { conflict(a, b) }
  }

  claim if succeeds {
    every row in rows {
      result.allowance_ms(row.category, row.boat_class) == row.allowance_ms
    }
  }

  claim if succeeds {
    every category: Text, boat_class: Text {
      if result.allowance_ms(category, boat_class) is not none {
        any row in rows { row.category == category and row.boat_class == boat_class }
      }
    }
  }

  var allowances = Map<(Text, Text), Int>()
  for row in rows {
    key = (row.category, row.boat_class)
    if allowances.get(key) is some(earlier) and earlier != row.allowance_ms {
      fail ConflictingHandicaps { category: row.category, boat_class: row.boat_class }
    }

    allowances[key] = row.allowance_ms
  }

  Table { allowances }
}

// Returns none if the table has no row for this category and class.
pub fn Table.allowance_ms(self, category: Str, boat_class: Str) -> Int? {
  @allowances.get((category, boat_class))
}

pub spec fn conflict(a: Handicap, b: Handicap) -> Bool {
  a.category == b.category and a.boat_class == b.boat_class and a.allowance_ms != b.allowance_ms
}
