// Adjusts masters rowing times by age and boat-class handicaps, and ranks the crews.

pub module

must be proved
must not panic
must terminate

// Which crews a row is for. Categories and classes are the regatta's own labels, compared exactly
// unless a table is asked to ignore capitals. A pair is a category and then a class.
pub type Scope = pair(Text, Text) | category(Text) | boat_class(Text)

Scope is Shown {
  fn text(self) -> Text {
    match self {
      :pair(category, boat_class) => "category {category}, class {boat_class}"
      :category(category) => "category {category}"
      :boat_class(boat_class) => "class {boat_class}"
    }
  }
}

const million = 1_000_000

// One row of a table, as a regatta publishes it. A crew's raw time is multiplied by the factor, so
// 923_500 means 92.35% of it. The allowances are then taken off, so a negative one adds time.
pub data Row {
  scope: Scope,
  factor_millionths: Int = million,
  allowance_ms_per_1000m: Int = 0,
  allowance_ms: Int = 0,
}

// A row for a pair that has only a fixed allowance, which is all that `Table.new` takes.
pub data Handicap { category: Text, boat_class: Text, allowance_ms: Int }

type Factor = Int where 100_000 <= it <= 2_000_000
type Per1000m = Int where -1_000_000 <= it <= 1_000_000
type Length = Int where 1 <= it <= 1_000_000

// A row's numbers, once they've been checked.
type Parts { factor: Factor = million, ms_per_1000m: Per1000m = 0, fixed_ms: Int = 0 }

// A regatta's handicaps, with at most one row for each scope, and the length of its course.
pub type Table {
  parts: Map<Scope, Parts>,
  length: Length?,
  // Only a table that ignores capitals has this. It leads from a scope in capitals to its row's key
  // in `parts`, which is spelled as the organizer gave it.
  spellings: Map<Scope, Scope>? = none,
}
  claim if @length is none {
    every _, parts in @parts { parts.ms_per_1000m == 0 }
  }

pub data InvalidLength { length_m: Int }

InvalidLength is Shown {
  fn text(self) -> Text { "a course of {@length_m} m isn't from 1 to 1,000,000 m long" }
}

// Why a row is refused. If it has several of these faults, the first is named.
pub type Fault = factor_out_of_range | per_1000m_out_of_range | needs_length | conflict

pub data InvalidRow { scope: Scope, fault: Fault }

InvalidRow is Shown {
  fn text(self) -> Text {
    match @fault {
      :factor_out_of_range =>
        "{@scope} has a factor that isn't from 100,000 to 2,000,000 millionths"
      :per_1000m_out_of_range =>
        "{@scope} has an allowance per 1000 m that isn't from -1,000,000 to 1,000,000 ms"
      :needs_length => "{@scope} has an allowance per 1000 m, but the course's length wasn't given"
      :conflict => "{@scope} has two different handicaps"
    }
  }
}

// Builds a table from its rows, in any order, and the course's length in meters. A row may be
// repeated. A bad length is refused, and otherwise the first faulty row.
pub fn Table.from_rows(rows: [Row], length_m: Int? = none) -> Table
    fails InvalidLength | InvalidRow {
  claim succeeds == (is_valid_length(length_m) and are_valid_before(rows.size, rows, length_m))
  claim if succeeds { result.length_m() == length_m and result.has_just(rows) }
  claim if succeeds { result.compares_exactly() }
  claim if fails InvalidLength(bad) { length_m == bad.length_m and not is_valid_length(length_m) }
  claim if fails InvalidRow(bad) {
    is_valid_length(length_m) and any at, row in rows {
      row.scope == bad.scope
        and first_fault(row, rows[..at], length_m) == bad.fault
        and are_valid_before(at, rows, length_m)
    }
  }

  var length: Length? = none
  if length_m is some(meters) {
    length = Length.of(meters) else fail InvalidLength { length_m: meters }
  }

  var parts = Map<Scope, Parts>()
  for at, row in rows {
    invariant are_valid_before(at, rows, length_m)
    invariant every done in rows[..at] {
      parts.get(done.scope) is some(kept) and row_of(done.scope, kept) == done
    }

    invariant every scope, kept in parts { rows[..at].has(row_of(scope, kept)) }

    checked = checked_parts(row, length)
    if parts.get(row.scope) is some(earlier) and earlier != checked {
      fail InvalidRow { scope: row.scope, fault: :conflict }
    }

    parts[row.scope] = checked
  }

  Table { parts, length }
}

fn checked_parts(row: Row, length: Length?) -> Parts fails InvalidRow {
  scope = row.scope
  factor = Factor.of(row.factor_millionths)
    else fail InvalidRow { scope, fault: :factor_out_of_range }
  ms_per_1000m = Per1000m.of(row.allowance_ms_per_1000m)
    else fail InvalidRow { scope, fault: :per_1000m_out_of_range }

  if ms_per_1000m != 0 and length is none { fail InvalidRow { scope, fault: :needs_length } }
  Parts { factor, ms_per_1000m, fixed_ms: row.allowance_ms }
}

pub spec fn is_valid_length(length_m: Int?) -> Bool {
  if length_m is some(meters) { 1 <= meters <= 1_000_000 } else { true }
}

pub spec fn first_fault(row: Row, earlier: [Row], length_m: Int?) -> Fault? {
  if not (100_000 <= row.factor_millionths <= 2_000_000) { return :factor_out_of_range }
  if not (-1_000_000 <= row.allowance_ms_per_1000m <= 1_000_000) { return :per_1000m_out_of_range }
  if row.allowance_ms_per_1000m != 0 and length_m is none { return :needs_length }
  if any other in earlier { other.scope == row.scope and other != row } { return :conflict }
  none
}

pub spec fn are_valid_before(end: Int, rows: [Row], length_m: Int?) -> Bool {
  every at, row in rows {
    if at < end { first_fault(row, rows[..at], length_m) is none }
  }
}

// The table has each of these rows, and no other.
pub spec fn Table.has_just(self, rows: [Row]) -> Bool {
  every row in rows { @row(row.scope) == row } and every scope: Scope {
    if @row(scope) is some(row) { rows.has(row) }
  }
}

pub spec fn Table.compares_exactly(self) -> Bool { @spellings is none }

// Two rows give different allowances to the same category and class.
pub data ConflictingHandicaps { category: Text, boat_class: Text }

ConflictingHandicaps is Shown {
  fn text(self) -> Text {
    "category {@category}, class {@boat_class} has two different handicaps"
  }
}

// Builds a table of fixed allowances, in any order. A row may be repeated. Rows that conflict are
// refused, since choosing one would make the ranking depend on their order.
pub fn Table.new(rows: [Handicap]) -> Table fails ConflictingHandicaps {
  claim fails == any a in rows {
    any b in rows { conflict(a, b) }
  }

  claim if succeeds {
    every row in rows {
      result.allowance_ms(row.category, row.boat_class) == row.allowance_ms
    }
  }

  claim if succeeds {
    every category: Text, boat_class: Text {
      if result.allowance_ms(category, boat_class) is not none {
        any row in rows { row.category == category and row.boat_class == boat_class }
      }
    }
  }

  claim if succeeds {
    result.length_m() is none and result.has_just(rows.map(row => as_row(row)))
  }

  claim if succeeds { result.compares_exactly() }

  claim if fails named {
    any at, row in rows {
      row.category == named.category
        and row.boat_class == named.boat_class
        and is_first_contradiction(at, rows)
    }
  }

  var parts = Map<Scope, Parts>()
  for at, row in rows {
    invariant every done in rows[..at] {
      parts.get(:pair(done.category, done.boat_class)) == Parts { fixed_ms: done.allowance_ms }
    }

    invariant every scope, kept in parts {
      any done in rows[..at] {
        scope == :pair(done.category, done.boat_class)
          and kept == Parts { fixed_ms: done.allowance_ms }
      }
    }

    scope = Scope.pair(row.category, row.boat_class)
    if parts.get(scope) is some(earlier) and earlier.fixed_ms != row.allowance_ms {
      fail ConflictingHandicaps { category: row.category, boat_class: row.boat_class }
    }

    parts[scope] = Parts { fixed_ms: row.allowance_ms }
  }

  Table { parts, length: none }
}

// Two rows are for the same crews once capitals are ignored, and give them different handicaps.
pub data ConflictingSpellings { scope: Scope, other: Scope }

ConflictingSpellings is Shown {
  fn text(self) -> Text {
    "{@scope} and {@other} differ only in capitals, but have different handicaps"
  }
}

// Returns a table with the same handicaps and length, which reads a to z as A to Z when it matches
// labels. Rows that then conflict are refused, since choosing one would be a guess.
pub fn Table.ignoring_capitals(self) -> Table fails ConflictingSpellings {
  claim fails == any a: Scope, b: Scope { @has_conflicting_spellings(a, b) }
  claim if fails bad { @has_conflicting_spellings(bad.scope, bad.other) }
  claim if succeeds {
    not result.compares_exactly() and result.has_same_handicaps(self)
  }

  claim if succeeds { result.finds_the_least_spellings() }

  var spellings = Map<Scope, Scope>()
  for scope, parts in @parts {
    invariant every key, kept in spellings { @parts.has(kept) and in_capitals(kept) == key }
    invariant every done, done_parts in @parts {
      if not _rest.has(done) {
        spellings.get(in_capitals(done)) is some(kept)
          and @parts.get(kept) == done_parts
          and labels_of(kept) <= labels_of(done)
      }
    }

    key = in_capitals(scope)
    if spellings.get(key) is some(kept) {
      if @parts[kept] != parts { fail ConflictingSpellings { scope: kept, other: scope } }

      // The least spelling is kept, so that what's read back doesn't depend on the rows' order.
      if labels_of(kept) < labels_of(scope) { continue }
    }

    spellings[key] = scope
  }

  Table { ..self, spellings }
}

internal fn in_capitals(scope: Scope) -> Scope {
  match scope {
    :pair(category, boat_class) => :pair(category.upper_ascii(), boat_class.upper_ascii())
    :category(category) => :category(category.upper_ascii())
    :boat_class(boat_class) => :boat_class(boat_class.upper_ascii())
  }
}

fn labels_of(scope: Scope) -> (Str, Str) {
  match scope {
    :pair(category, boat_class) => (category, boat_class)
    :category(category) => (category, "")
    :boat_class(boat_class) => ("", boat_class)
  }
}

pub spec fn Table.has_conflicting_spellings(self, a: Scope, b: Scope) -> Bool {
  in_capitals(a) == in_capitals(b)
    and @row(a) is some(a_row)
    and @row(b) is some(b_row)
    and a_row != Row { ..b_row, scope: a }
}

pub spec fn Table.has_same_handicaps(self, other: Table) -> Bool {
  @length == other.length and identical(@parts, other.parts)
}

// The rows that differ only in capitals have the same numbers, and the one that's found has the
// least spelling of them. Nothing else is found.
pub spec fn Table.finds_the_least_spellings(self) -> Bool {
  @spellings is some(spellings)
    and every key, kept in spellings { @parts.has(kept) and in_capitals(kept) == key }
    and every scope, parts in @parts {
      spellings.get(in_capitals(scope)) is some(kept)
        and @parts.get(kept) == parts
        and labels_of(kept) <= labels_of(scope)
    }
}

// Returns none unless this pair has its own row, and a fixed allowance is the whole of it.
pub fn Table.allowance_ms(self, category: Str, boat_class: Str) -> Int? {
  claim result == match @rows_that_apply(category, boat_class) {
    [only] if only.factor_millionths == 1_000_000 and only.allowance_ms_per_1000m == 0 =>
      some(only.allowance_ms)
    else => none
  }

  own = try @parts_matching(:pair(category, boat_class))
  if own.factor == million and own.ms_per_1000m == 0 { own.fixed_ms } else { none }
}

// The course's length in meters, if the table was given one.
pub fn Table.length_m(self) -> Int? { @length }

// Returns the pair's own row, or else the category's row and then the class's. The list is empty if
// a crew of this category and class has no handicap.
pub fn Table.rows_for(self, category: Str, boat_class: Str) -> List<Row> {
  claim result == @rows_that_apply(category, boat_class)

  if @row_matching(:pair(category, boat_class)) is some(own) { return [own] }
  for_category = @row_matching(:category(category)) else return []
  for_class = @row_matching(:boat_class(boat_class)) else return []
  [for_category, for_class]
}

internal fn Table.row_matching(self, scope: Scope) -> Row? {
  spellings = @spellings else return @row(scope)
  @row(try spellings.get(in_capitals(scope)))
}

// The numbers of the row that `row_matching` gives, without copying its labels.
fn Table.parts_matching(self, scope: Scope) -> Parts? {
  spellings = @spellings else return @parts.get(scope)
  @parts.get(try spellings.get(in_capitals(scope)))
}

// The row that's spelled exactly this way.
fn Table.row(self, scope: Scope) -> Row? { row_of(scope, try @parts.get(scope)) }

fn row_of(scope: Scope, parts: Parts) -> Row {
  Row {
    scope,
    factor_millionths: parts.factor,
    allowance_ms_per_1000m: parts.ms_per_1000m,
    allowance_ms: parts.fixed_ms,
  }
}

pub spec fn Table.rows_that_apply(self, category: Text, boat_class: Text) -> [Row] {
  match (
    @row_matching(:pair(category, boat_class)),
    @row_matching(:category(category)),
    @row_matching(:boat_class(boat_class)),
  ) {
    (some(own), _, _) => [own]
    (none, some(a), some(b)) => [a, b]
    else => []
  }
}

pub spec fn as_row(row: Handicap) -> Row {
  Row { scope: :pair(row.category, row.boat_class), allowance_ms: row.allowance_ms }
}

pub spec fn conflict(a: Handicap, b: Handicap) -> Bool {
  a.category == b.category and a.boat_class == b.boat_class and a.allowance_ms != b.allowance_ms
}

// This row conflicts with an earlier one, and the earlier ones all agree.
pub spec fn is_first_contradiction(at: Int, rows: [Handicap]) -> Bool {
  0 <= at < rows.size
    and any earlier in rows[..at] { conflict(earlier, rows[at]) }
    and every a in rows[..at] {
      every b in rows[..at] { not conflict(a, b) }
    }
}

// A crew that finished, and the time that it took over the course.
pub data Crew { bow: Int, category: Text, boat_class: Text, raw_ms: Int }

// Why a crew can't be given a result. Each of these would otherwise put it in a place that it
// didn't earn, as when a timing system reports 0 for a crew that didn't finish.
pub type Problem = raw_time_not_positive | no_handicap | adjusted_time_not_positive

pub data InvalidCrew { bow: Int, problem: Problem }

InvalidCrew is Shown {
  fn text(self) -> Text {
    match @problem {
      :raw_time_not_positive => "bow {@bow} has a raw time of zero or less"
      :no_handicap => "bow {@bow} has a category and class that aren't in the handicap table"
      :adjusted_time_not_positive => "bow {@bow} has a handicap that takes away all of its time"
    }
  }
}

// A time is worked out in trillionths of a millisecond, where two factors leave no remainder.
const units_per_ms = million * million

// Returns the crew's raw time multiplied by each factor that applies, less each allowance that
// applies. That's rounded once, to hundredths of a second, with halves going up.
pub fn adjusted_hundredths(crew: Crew, handicaps: Table) -> Int fails InvalidCrew {
  claim succeeds == can_be_adjusted(crew, handicaps)
  claim if succeeds { is_adjusted_time(result, crew, handicaps) }
  claim if fails invalid { is_refusal_of(invalid, crew, handicaps) }

  bow = crew.bow
  if crew.raw_ms <= 0 { fail InvalidCrew { bow, problem: :raw_time_not_positive } }
  (a, b) = handicaps.parts_for(crew.category, crew.boat_class)
    else fail InvalidCrew { bow, problem: :no_handicap }

  // This takes up to 106 bits, but the hundredths always fit in an Int.
  var exact =
    i128(crew.raw_ms) * a.factor * b.factor - (i128(a.fixed_ms) + b.fixed_ms) * units_per_ms
  if handicaps.length is some(meters) {
    exact -= i128(a.ms_per_1000m + b.ms_per_1000m) * meters * (units_per_ms / 1_000)
  }

  if exact <= 0 {
    fail InvalidCrew { bow, problem: :adjusted_time_not_positive }
  }

  Int((exact + 5 * units_per_ms) / (10 * units_per_ms))
}

// The numbers of the rows that `rows_for` gives. A pair's own row comes with parts that do nothing.
fn Table.parts_for(self, category: Str, boat_class: Str) -> (Parts, Parts)? {
  if @parts_matching(:pair(category, boat_class)) is some(own) { return (own, Parts {}) }
  (try @parts_matching(:category(category)), try @parts_matching(:boat_class(boat_class)))
}

// The crew's time before rounding, in trillionths of a millisecond, or none if it has no handicap.
pub spec fn exact_time(crew: Crew, handicaps: Table) -> Int? {
  meters = handicaps.length_m() else 0
  match handicaps.rows_that_apply(crew.category, crew.boat_class) {
    [own] => crew.raw_ms * own.factor_millionths * 1_000_000 - exact_allowance(own, meters)
    [a, b] => crew.raw_ms * a.factor_millionths * b.factor_millionths
      - exact_allowance(a, meters)
      - exact_allowance(b, meters)
    else => none
  }
}

pub spec fn exact_allowance(row: Row, meters: Int) -> Int {
  row.allowance_ms * 1_000_000_000_000 + row.allowance_ms_per_1000m * meters * 1_000_000_000
}

pub spec fn can_be_adjusted(crew: Crew, handicaps: Table) -> Bool {
  crew.raw_ms > 0 and exact_time(crew, handicaps) is some(exact) and exact > 0
}

// The refusal names this crew, and the first of the problems that it has.
pub spec fn is_refusal_of(invalid: InvalidCrew, crew: Crew, handicaps: Table) -> Bool {
  time = exact_time(crew, handicaps)
  invalid.bow == crew.bow and match invalid.problem {
    :raw_time_not_positive => crew.raw_ms <= 0
    :no_handicap => crew.raw_ms > 0 and time is none
    :adjusted_time_not_positive => crew.raw_ms > 0 and time is some(exact) and exact <= 0
  }
}

// The exact time is at most 5 ms below the rounded one, and less than 5 ms above it.
pub spec fn is_adjusted_time(hundredths: Int, crew: Crew, handicaps: Table) -> Bool {
  exact = exact_time(crew, handicaps) else return false
  (10 * hundredths - 5) * 1_000_000_000_000 <= exact < (10 * hundredths + 5) * 1_000_000_000_000
}

// One line of a ranking. The time is in hundredths of a second.
pub data Standing { place: Int, crew: Crew, adjusted_hundredths: Int }

// Two crews have this bow number, so a tie between them would have no fixed order.
pub data DuplicateBow { bow: Int }

DuplicateBow is Shown {
  fn text(self) -> Text { "bow {@bow} is used by more than one crew" }
}

// Ranks the crews by their rounded adjusted times. Crews that tie share a place and are listed by
// bow number, and the places that they use up are skipped, as in 1, 2, 2, 4.
pub fn rank(crews: [Crew], handicaps: Table) -> List<Standing> fails DuplicateBow | InvalidCrew {
  claim succeeds == can_be_ranked(crews, handicaps)
  claim if succeeds { is_ranking(result, crews, handicaps) }
  claim if fails DuplicateBow(repeat) { is_lowest_repeat(repeat.bow, crews) }
  claim if fails InvalidCrew(invalid) {
    crews.all_distinct(crew => crew.bow) and is_lowest_invalid(invalid, crews, handicaps)
  }

  // Working in bow order makes a refusal independent of the input's order too.
  times = in_time_order(in_bow_order(crews), handicaps)
  standings = award_places(times)
  prove identical(standings.map(standing => standing.crew), times.map(timed => timed.crew))
  standings
}

fn in_bow_order(crews: [Crew]) -> List<Crew> fails DuplicateBow {
  claim succeeds == crews.all_distinct(crew => crew.bow)
  claim if succeeds {
    is_permutation(result, crews) and result.strictly_sorted((a, b) => a.bow < b.bow)
  }

  claim if fails repeat { is_lowest_repeat(repeat.bow, crews) }

  by_bow = crews.sorted_by(crew => crew.bow)
  for at in 1..by_bow.size {
    if by_bow[at - 1].bow == by_bow[at].bow { fail DuplicateBow { bow: by_bow[at].bow } }
  }

  by_bow
}

type Timed { crew: Crew, hundredths: Int }

fn in_time_order(crews: [Crew], handicaps: Table) -> List<Timed> fails InvalidCrew {
  proved require crews.strictly_sorted((a, b) => a.bow < b.bow)
  claim succeeds == every crew in crews { can_be_adjusted(crew, handicaps) }
  claim if succeeds {
    is_permutation(result.map(timed => timed.crew), crews)
      and result.strictly_sorted((a, b) => (a.hundredths, a.crew.bow) < (b.hundredths, b.crew.bow))
      and every timed in result { is_adjusted_time(timed.hundredths, timed.crew, handicaps) }
  }

  claim if fails invalid { is_lowest_invalid(invalid, crews, handicaps) }

  var times = crews.map(crew => Timed { crew, hundredths: adjusted_hundredths(crew, handicaps) })
  spec unsorted = times
  prove identical(unsorted.map(timed => timed.crew), crews)
  times.sort_by(timed => (timed.hundredths, timed.crew.bow))
  times
}

fn award_places(times: [Timed]) -> List<Standing> {
  proved require times.sorted((a, b) => a.hundredths < b.hundredths)
  claim result.size == times.size
  claim every at, standing in result {
    standing.crew == times[at].crew
      and standing.adjusted_hundredths == times[at].hundredths
      and standing.place == 1 + times.count(other => other.hundredths < times[at].hundredths)
  }

  var standings = List<Standing>(), place = 1
  for at, timed in times {
    invariant if at == 0 { place == 1 } else { place == standings[at - 1].place }

    if at > 0 and times[at - 1].hundredths < timed.hundredths { place = at + 1 }
    standings.push(Standing { place, crew: timed.crew, adjusted_hundredths: timed.hundredths })
  }

  standings
}

pub spec fn can_be_ranked(crews: [Crew], handicaps: Table) -> Bool {
  crews.all_distinct(crew => crew.bow) and every crew in crews { can_be_adjusted(crew, handicaps) }
}

// Several crews have this bow number, and no lower one is shared.
pub spec fn is_lowest_repeat(bow: Int, crews: [Crew]) -> Bool {
  count_with_bow(crews, bow) > 1 and every crew in crews {
    if crew.bow < bow { count_with_bow(crews, crew.bow) == 1 }
  }
}

pub spec fn count_with_bow(crews: [Crew], bow: Int) -> Int { crews.count(crew => crew.bow == bow) }

// The refusal is true of one of the crews, and every crew with a lower bow number is valid.
pub spec fn is_lowest_invalid(invalid: InvalidCrew, crews: [Crew], handicaps: Table) -> Bool {
  any crew in crews { is_refusal_of(invalid, crew, handicaps) } and every crew in crews {
    if crew.bow < invalid.bow { can_be_adjusted(crew, handicaps) }
  }
}

// Every crew is listed exactly once, in order, with its own adjusted time and the place it earned.
pub spec fn is_ranking(standings: [Standing], crews: [Crew], handicaps: Table) -> Bool {
  is_permutation(standings.map(standing => standing.crew), crews)
    and standings.strictly_sorted(is_listed_before)
    and every standing in standings {
      is_adjusted_time(standing.adjusted_hundredths, standing.crew, handicaps)
        and standing.place == 1 + count_faster(standings, standing.adjusted_hundredths)
    }
}

pub spec fn is_listed_before(a: Standing, b: Standing) -> Bool {
  a.adjusted_hundredths < b.adjusted_hundredths
    or (a.adjusted_hundredths == b.adjusted_hundredths and a.crew.bow < b.crew.bow)
}

pub spec fn count_faster(standings: [Standing], hundredths: Int) -> Int {
  standings.count(standing => standing.adjusted_hundredths < hundredths)
}
