// Reads a table: its length, and the rows that apply to a category and class.

part of handicap

// The course's length in meters, if the table was given one.
pub fn Table.length_m(self) -> Int? { @length }

// Returns the pair's own row, or else the category's row and then the class's. The list is empty if
// a crew of this category and class has no handicap.
pub fn Table.rows_for(self, category: Str, boat_class: Str) -> List<Row> {
  claim result == @rows_that_apply(category, boat_class)

  match @choose_rows(category, boat_class, (scope, parts) => parts.with_scope(scope)) {
    some(:own(own)) => [own]
    some(:lists(for_category, for_class)) => [for_category, for_class]
    none => []
  }
}

// Returns none unless this pair has its own row, and a fixed allowance is the whole of it.
pub fn Table.allowance_ms(self, category: Str, boat_class: Str) -> Int? {
  claim result == match @rows_that_apply(category, boat_class) {
    [only] if only.factor_millionths == 1_000_000 and only.allowance_ms_per_1000m == 0 =>
      some(only.allowance_ms)
    else => none
  }

  own = try @find(:pair(category, boat_class), (_, parts) => parts)
  if own.factor == million and own.ms_per_1000m == 0 { own.fixed_ms } else { none }
}

// The pair's own row, or the category's and then the class's.
type Chosen<T> = own(T) | lists(T, T)

// Chooses the rows that apply, both to time a crew and to read them back. `keep` takes what the
// caller needs of each, so that timing a crew doesn't copy a row's labels.
fn Table.choose_rows<T: Owned>(
  self,
  category: Str,
  boat_class: Str,
  keep: pure fn(Scope, Parts) -> T,
) -> Chosen<T>? {
  if @find(:pair(category, boat_class), keep) is some(own) { return :own(own) }
  :lists(try @find(:category(category), keep), try @find(:boat_class(boat_class), keep))
}

// Finds the row for one scope, in whichever way this table compares labels.
fn Table.find<T: Owned>(self, scope: Scope, keep: pure fn(Scope, Parts) -> T) -> T? {
  match @matching {
    :exact => keep(scope, try @parts.get(scope))
    :ignoring_capitals(spellings) => {
      spelled = try spellings.get(in_capitals(scope))
      keep(spelled, try @parts.get(spelled))
    }
  }
}

pub spec fn Table.rows_that_apply(self, category: Text, boat_class: Text) -> [Row] {
  match (
    @row_matching(:pair(category, boat_class)),
    @row_matching(:category(category)),
    @row_matching(:boat_class(boat_class)),
  ) {
    (some(own), _, _) => [own]
    (none, some(a), some(b)) => [a, b]
    else => []
  }
}

// The row that the table matches with this scope, which may be spelled in other capitals. Only
// claims use this and `row_spelled_exactly`, so they stay apart from `find`, which they check. They
// aren't marked `spec`, because callers' proofs about rankings then need a longer search.
internal fn Table.row_matching(self, scope: Scope) -> Row? {
  match @matching {
    :exact => @row_spelled_exactly(scope)
    :ignoring_capitals(spellings) => @row_spelled_exactly(try spellings.get(in_capitals(scope)))
  }
}

fn Table.row_spelled_exactly(self, scope: Scope) -> Row? {
  (try @parts.get(scope)).with_scope(scope)
}
