// Reads a table: its length, and the rows that apply to a category and class.

part of handicap

// The course's length in meters, if the table was given one.
pub fn Table.length_m(self) -> Int? { @length }

// Returns the pair's own row, or else the category's row and then the class's. The list is empty if
// a crew of this category and class has no handicap.
pub fn Table.rows_for(self, category: Str, boat_class: Str) -> List<Row> {
  claim result == @rows_that_apply(category, boat_class)

  if @row_matching(:pair(category, boat_class)) is some(own) { return [own] }
  for_category = @row_matching(:category(category)) else return []
  for_class = @row_matching(:boat_class(boat_class)) else return []
  [for_category, for_class]
}

// Returns none unless this pair has its own row, and a fixed allowance is the whole of it.
pub fn Table.allowance_ms(self, category: Str, boat_class: Str) -> Int? {
  claim result == match @rows_that_apply(category, boat_class) {
    [only] if only.factor_millionths == 1_000_000 and only.allowance_ms_per_1000m == 0 =>
      some(only.allowance_ms)
    else => none
  }

  own = try @parts_matching(:pair(category, boat_class))
  if own.factor == million and own.ms_per_1000m == 0 { own.fixed_ms } else { none }
}

// The numbers of the rows that `rows_for` gives. A pair's own row comes with parts that do nothing.
fn Table.parts_for(self, category: Str, boat_class: Str) -> (Parts, Parts)? {
  if @parts_matching(:pair(category, boat_class)) is some(own) { return (own, Parts {}) }
  (try @parts_matching(:category(category)), try @parts_matching(:boat_class(boat_class)))
}

internal fn Table.row_matching(self, scope: Scope) -> Row? {
  spellings = @spellings else return @row(scope)
  @row(try spellings.get(in_capitals(scope)))
}

// The numbers of the row that `row_matching` gives, without copying its labels.
fn Table.parts_matching(self, scope: Scope) -> Parts? {
  spellings = @spellings else return @parts.get(scope)
  @parts.get(try spellings.get(in_capitals(scope)))
}

// The row that's spelled exactly this way.
fn Table.row(self, scope: Scope) -> Row? { row_of(scope, try @parts.get(scope)) }

fn row_of(scope: Scope, parts: Parts) -> Row {
  Row {
    scope,
    factor_millionths: parts.factor,
    allowance_ms_per_1000m: parts.ms_per_1000m,
    allowance_ms: parts.fixed_ms,
  }
}

pub spec fn Table.rows_that_apply(self, category: Text, boat_class: Text) -> [Row] {
  match (
    @row_matching(:pair(category, boat_class)),
    @row_matching(:category(category)),
    @row_matching(:boat_class(boat_class)),
  ) {
    (some(own), _, _) => [own]
    (none, some(a), some(b)) => [a, b]
    else => []
  }
}
