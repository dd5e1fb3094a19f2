// Builds a table from an organizer's rows, and refuses rows that are faulty.

part of handicap

// ---- From published rows ----

pub data InvalidLength { length_m: Int }

InvalidLength is Shown {
  fn text(self) -> Text { "a course of {@length_m} m isn't from 1 to 1,000,000 m long" }
}

// Why a row is refused. If it has several of these faults, the first is named.
pub type Fault = factor_out_of_range | per_1000m_out_of_range | needs_length | conflict

pub data InvalidRow { scope: Scope, fault: Fault }

InvalidRow is Shown {
  fn text(self) -> Text {
    match @fault {
      :factor_out_of_range =>
        "{@scope} has a factor that isn't from 100,000 to 2,000,000 millionths"
      :per_1000m_out_of_range =>
        "{@scope} has an allowance per 1000 m that isn't from -1,000,000 to 1,000,000 ms"
      :needs_length => "{@scope} has an allowance per 1000 m, but the course's length wasn't given"
      :conflict => "{@scope} has two different handicaps"
    }
  }
}

// Builds a table from its rows, in any order, and the course's length in meters. A row may be
// repeated. A bad length is refused, and otherwise the first faulty row.
pub fn Table.from_rows(rows: [Row], length_m: Int? = none) -> Table
    fails InvalidLength | InvalidRow {
  claim succeeds == (is_valid_length(length_m) and are_valid_before(rows.size, rows, length_m))
  claim if succeeds { result.length_m() == length_m and result.has_just(rows) }
  claim if succeeds { result.compares_exactly() }
  claim if fails InvalidLength(bad) { length_m == bad.length_m and not is_valid_length(length_m) }
  claim if fails InvalidRow(bad) {
    is_valid_length(length_m) and any at, row in rows {
      row.scope == bad.scope
        and first_fault(row, rows[..at], length_m) == bad.fault
        and are_valid_before(at, rows, length_m)
    }
  }

  var length: Length? = none
  if length_m is some(meters) {
    length = Length.of(meters) else fail InvalidLength { length_m: meters }
  }

  Table.build(rows, length, row => row)
}

// Builds a table from either kind of row. Each is turned into a `Row` only as it's reached, since
// making a list of them first would slow `Table.new` down.
fn Table.build<Given>(given: [Given], length: Length?, to_row: pure fn(Given) -> Row) -> Table
    fails InvalidRow {
  spec rows = given.map(item => to_row(item))

  claim succeeds == are_valid_before(rows.size, rows, length)
  claim if succeeds {
    result.length == length and result.has_just(rows) and result.compares_exactly()
  }

  claim if fails bad {
    any at, row in rows {
      row.scope == bad.scope
        and first_fault(row, rows[..at], length) == bad.fault
        and are_valid_before(at, rows, length)
    }
  }

  var parts = Map<Scope, Parts>()
  for at, item in given {
    invariant every done in rows[..at] {
      parts.get(done.scope) is some(kept) and kept.with_scope(done.scope) == done
    }

    invariant every scope, kept in parts { rows[..at].has(kept.with_scope(scope)) }

    row = to_row(item)
    checked = checked_parts(row, length)
    if parts.get(row.scope) is some(earlier) {
      if earlier != checked { fail InvalidRow { scope: row.scope, fault: :conflict } }
    } else {
      parts.put(row.scope, checked)
    }
  }

  Table { parts, length, matching: :exact }
}

fn checked_parts(row: Row, length: Length?) -> Parts fails InvalidRow {
  scope = row.scope
  factor = Factor.of(row.factor_millionths)
    else fail InvalidRow { scope, fault: :factor_out_of_range }
  ms_per_1000m = Per1000m.of(row.allowance_ms_per_1000m)
    else fail InvalidRow { scope, fault: :per_1000m_out_of_range }

  if ms_per_1000m != 0 and length is none { fail InvalidRow { scope, fault: :needs_length } }
  Parts { factor, ms_per_1000m, fixed_ms: row.allowance_ms }
}

pub spec fn is_valid_length(length_m: Int?) -> Bool {
  if length_m is some(meters) { 1 <= meters <= 1_000_000 } else { true }
}

pub spec fn first_fault(row: Row, earlier: [Row], length_m: Int?) -> Fault? {
  if not (100_000 <= row.factor_millionths <= 2_000_000) { return :factor_out_of_range }
  if not (-1_000_000 <= row.allowance_ms_per_1000m <= 1_000_000) { return :per_1000m_out_of_range }
  if row.allowance_ms_per_1000m != 0 and length_m is none { return :needs_length }
  if any other in earlier { other.scope == row.scope and other != row } { return :conflict }
  none
}

pub spec fn are_valid_before(end: Int, rows: [Row], length_m: Int?) -> Bool {
  every at, row in rows {
    if at < end { first_fault(row, rows[..at], length_m) is none }
  }
}

// The table has each of these rows, and no other.
pub spec fn Table.has_just(self, rows: [Row]) -> Bool {
  every row in rows { @row_spelled_exactly(row.scope) == row } and every scope: Scope {
    if @row_spelled_exactly(scope) is some(row) { rows.has(row) }
  }
}

pub spec fn Table.compares_exactly(self) -> Bool { @matching is :exact }

// ---- From fixed allowances ----

// A row for a pair that has only a fixed allowance, which is all that `Table.new` takes.
pub data Handicap { category: Text, boat_class: Text, allowance_ms: Int }

// Two rows give different allowances to the same category and class.
pub data ConflictingHandicaps { category: Text, boat_class: Text }

ConflictingHandicaps is Shown {
  fn text(self) -> Text {
    "category {@category}, class {@boat_class} has two different handicaps"
  }
}

// Builds a table of fixed allowances, in any order. A row may be repeated. Rows that conflict are
// refused, since choosing one would make the ranking depend on their order.
pub fn Table.new(rows: [Handicap]) -> Table fails ConflictingHandicaps {
  claim fails == any a in rows {
    any b in rows { contradicts(a, b) }
  }

  claim if succeeds {
    result.length_m() is none and result.has_just(rows.map(row => as_row(row)))
  }

  claim if succeeds { result.compares_exactly() }

  claim if fails named {
    any at, row in rows {
      row.category == named.category
        and row.boat_class == named.boat_class
        and is_first_contradiction(at, rows)
    }
  }

  // What `allowance_ms` reads back follows from its own claim and those above. It's stated as well
  // because callers' proofs rely on it, and the prover doesn't always work it out for them.
  claim if succeeds {
    every row in rows {
      result.allowance_ms(row.category, row.boat_class) == row.allowance_ms
    }
  }

  claim if succeeds {
    every category: Text, boat_class: Text {
      if result.allowance_ms(category, boat_class) is not none {
        any row in rows { row.category == category and row.boat_class == boat_class }
      }
    }
  }

  Table.build(rows, none, row => Row {
    scope: :pair(row.category, row.boat_class),
    allowance_ms: row.allowance_ms,
  }) catch invalid {
    // A fixed allowance can't be out of range, so the only fault is a conflict between two pairs.
    :pair(category, boat_class) = invalid.scope else never
    fail ConflictingHandicaps { category, boat_class }
  }
}

pub spec fn as_row(row: Handicap) -> Row {
  Row { scope: :pair(row.category, row.boat_class), allowance_ms: row.allowance_ms }
}

pub spec fn contradicts(a: Handicap, b: Handicap) -> Bool {
  a.category == b.category and a.boat_class == b.boat_class and a.allowance_ms != b.allowance_ms
}

// The older name for `contradicts`, which is kept only because callers' proofs may use it.
pub spec fn conflict(a: Handicap, b: Handicap) -> Bool { contradicts(a, b) }

// This row contradicts an earlier one, and the earlier ones all agree.
pub spec fn is_first_contradiction(at: Int, rows: [Handicap]) -> Bool {
  0 <= at < rows.size
    and any earlier in rows[..at] { contradicts(earlier, rows[at]) }
    and every a in rows[..at] {
      every b in rows[..at] { not contradicts(a, b) }
    }
}
