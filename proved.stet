// The rules as an organizer would put them, in the order of README.md's "What's proved". A rule
// about one call is claimed on that call, and each section says which those are. This file is only
// here for its proofs.
//
// A rule is its `require` and `claim` lines. Any steps below those only guide the prover, and the
// lemmas that they call are in proofs/lemmas.stet.

// handicap.stet doesn't import this file, so its own `must be proved` doesn't reach these claims.
must be proved

part proofs/lemmas

import ./handicap {
  Crew, Handicap, InvalidCrew, Row, Scope, Standing, Table, adjusted_hundredths, exact_time,
  in_capitals, is_listed_before, is_ranking, count_faster, rank,
}

// ---- Terms that several sections use ----
//
// A rule that starts from the organizer's rows and builds its own table is put in this file's
// terms alone. So a slip in one of the package's spec functions can't change what it says.

// Exact times are in trillionths of a millisecond.
const ms = 1_000_000_000_000

spec fn is_row_for(row: Handicap, crew: Crew) -> Bool {
  row.category == crew.category and row.boat_class == crew.boat_class
}

// Capitals are put in terms of letters, and not of the package's own way of matching them.
spec fn as_capital(byte: u8) -> Int {
  if 'a' <= byte <= 'z' { byte - 32 } else { byte }
}

spec fn same_letters(a: Text, b: Text) -> Bool {
  a.size == b.size and every at in 0..a.size { as_capital(a[at]) == as_capital(b[at]) }
}

// ---- Times ----
//
// `adjusted_hundredths` claims the formula and the rounding for any table. `Table.new`,
// `Table.from_rows`, `Table.rows_for` and `Table.allowance_ms` claim what a table gives back.

spec fn is_for_pair(row: Row, crew: Crew) -> Bool {
  row.scope == :pair(crew.category, crew.boat_class)
}

spec fn are_list_rows(a: Row, b: Row, crew: Crew, rows: [Row]) -> Bool {
  a.scope == :category(crew.category)
    and b.scope == :boat_class(crew.boat_class)
    and every row in rows { not is_for_pair(row, crew) }
}

spec fn taken_off(row: Row, length_m: Int?) -> Int {
  row.allowance_ms * ms + row.allowance_ms_per_1000m * (length_m else 0) * (ms / 1_000)
}

// The crew gets this exact time, rounded once, and is refused only if it or the raw time isn't
// positive.
spec fn is_timed_at(exact: Int, crew: Crew, handicaps: Table) -> Bool {
  if adjusted_hundredths(crew, handicaps) returns hundredths {
    crew.raw_ms > 0 and exact > 0 and -5 * ms <= exact - 10 * ms * hundredths < 5 * ms
  } else {
    crew.raw_ms <= 0 or exact <= 0
  }
}

pub proof fn each_time_comes_from_the_crews_own_row(crews: [Crew], rows: [Handicap]) {
  claim if Table.new(rows) returns handicaps and rank(crews, handicaps) returns standings {
    every standing in standings {
      any row in rows {
        is_row_for(row, standing.crew)
          and standing.crew.raw_ms > max(0, row.allowance_ms)
          and -5 <= standing.crew.raw_ms - row.allowance_ms - 10 * standing.adjusted_hundredths < 5
      }
    }
  }

  if Table.new(rows) returns handicaps and rank(crews, handicaps) returns standings {
    prove every standing in standings {
      handicaps.allowance_ms(standing.crew.category, standing.crew.boat_class) is some(fixed)
        and exact_time(standing.crew, handicaps) == (standing.crew.raw_ms - fixed) * ms
    }
  }
}

pub proof fn a_ranking_has_each_crews_adjusted_time(crews: [Crew], handicaps: Table) {
  claim if rank(crews, handicaps) returns standings {
    every standing in standings {
      standing.adjusted_hundredths == adjusted_hundredths(standing.crew, handicaps)
    }
  }
}

pub proof fn a_pairs_row_applies_alone(crew: Crew, rows: [Row], length_m: Int?, own: Row) {
  require rows.has(own), is_for_pair(own, crew)

  claim if Table.from_rows(rows, length_m) returns handicaps {
    exact = crew.raw_ms * own.factor_millionths * 1_000_000 - taken_off(own, length_m)
    is_timed_at(exact, crew, handicaps)
      and handicaps.rows_for(crew.category, crew.boat_class) == [own]
  }
}

pub proof fn otherwise_both_lists_apply(crew: Crew, rows: [Row], length_m: Int?, a: Row, b: Row) {
  require rows.has(a), rows.has(b), are_list_rows(a, b, crew, rows)

  claim if Table.from_rows(rows, length_m) returns handicaps {
    scaled = crew.raw_ms * a.factor_millionths * b.factor_millionths
    is_timed_at(scaled - taken_off(a, length_m) - taken_off(b, length_m), crew, handicaps)
      and handicaps.rows_for(crew.category, crew.boat_class) == [a, b]
  }
}

pub proof fn nobody_is_timed_on_half_a_handicap(crew: Crew, rows: [Row], length_m: Int?) {
  require crew.raw_ms > 0, every row in rows { not is_for_pair(row, crew) }
  require every row in rows { row.scope != :category(crew.category) }
    or every row in rows { row.scope != :boat_class(crew.boat_class) }

  claim if Table.from_rows(rows, length_m) returns handicaps {
    adjusted_hundredths(crew, handicaps) fails InvalidCrew { problem: :no_handicap, .. }
      and handicaps.rows_for(crew.category, crew.boat_class).is_empty()
  }
}

// A program that takes off the allowance by itself gets the same time as the package does.
pub proof fn an_allowance_is_the_whole_handicap(crew: Crew, handicaps: Table) {
  claim if handicaps.allowance_ms(crew.category, crew.boat_class) is some(allowance_ms) {
    is_timed_at((crew.raw_ms - allowance_ms) * ms, crew, handicaps)
  }
}

// ---- Places ----
//
// `rank` claims the order that crews are listed in, and that a place is one more than the number of
// faster crews.

spec fn same_category_and_class(a: Crew, b: Crew) -> Bool {
  a.category == b.category and a.boat_class == b.boat_class
}

pub proof fn faster_is_never_adjusted_slower(faster: Crew, slower: Crew, handicaps: Table) {
  require same_category_and_class(faster, slower), faster.raw_ms <= slower.raw_ms

  claim if adjusted_hundredths(faster, handicaps) returns time {
    time <= adjusted_hundredths(slower, handicaps)
  }
}

pub proof fn faster_is_never_placed_worse(crews: [Crew], handicaps: Table) {
  claim if rank(crews, handicaps) returns standings {
    every a in standings {
      every b in standings {
        if same_category_and_class(a.crew, b.crew) and a.crew.raw_ms <= b.crew.raw_ms {
          a.adjusted_hundredths <= b.adjusted_hundredths and a.place <= b.place
        }
      }
    }
  }
}

// Crews whose labels differ only in capitals are in one category and class.
pub proof fn faster_is_never_placed_worse_in_any_capitals(crews: [Crew], handicaps: Table) {
  require not handicaps.compares_exactly()

  claim if rank(crews, handicaps) returns standings {
    every a in standings {
      every b in standings {
        if same_letters(a.crew.category, b.crew.category)
            and same_letters(a.crew.boat_class, b.crew.boat_class)
            and a.crew.raw_ms <= b.crew.raw_ms {
          a.adjusted_hundredths <= b.adjusted_hundredths and a.place <= b.place
        }
      }
    }
  }

  prove every a: Text, b: Text { same_letters(a, b) == (a.upper_ascii() == b.upper_ascii()) } by {
    same_letters_have_the_same_capitals(a, b)
  }
}

pub proof fn rounding_never_reverses_a_lead(crews: [Crew], handicaps: Table) {
  claim if rank(crews, handicaps) returns standings {
    every a in standings {
      every b in standings {
        exact_time(a.crew, handicaps) is some(a_time)
          and exact_time(b.crew, handicaps) is some(b_time)
          and (b_time < a_time or a.place <= b.place)
          and (b_time < a_time + 10 * ms or a.place < b.place)
      }
    }
  }
}

// This holds across categories and classes, and however the rounding falls.
pub proof fn nobody_loses_to_a_crew_that_they_beat(
  crews: [Crew],
  rows: [Handicap],
  a_row: Handicap,
  b_row: Handicap,
) {
  require rows.has(a_row), rows.has(b_row)

  claim if Table.new(rows) returns handicaps and rank(crews, handicaps) returns standings {
    every a in standings {
      every b in standings {
        if is_row_for(a_row, a.crew) and is_row_for(b_row, b.crew) {
          lead_ms = (b.crew.raw_ms - b_row.allowance_ms) - (a.crew.raw_ms - a_row.allowance_ms)
          (lead_ms < 0 or a.place <= b.place) and (lead_ms < 10 or a.place < b.place)
        }
      }
    }
  }
}

pub proof fn only_equal_times_share_a_place(crews: [Crew], handicaps: Table) {
  claim if rank(crews, handicaps) returns standings {
    every a in standings {
      every b in standings {
        (a.place == b.place) == (a.adjusted_hundredths == b.adjusted_hundredths)
      }
    }
  }
}

pub proof fn nobody_is_dropped_or_repeated(crews: [Crew], handicaps: Table) {
  claim if rank(crews, handicaps) returns standings {
    standings.size == crews.size
      and every crew in crews { standings.map(standing => standing.crew).count_of(crew) == 1 }
  }
}

pub proof fn order_of_crews_is_ignored(crews: [Crew], shuffled: [Crew], handicaps: Table) {
  require is_permutation(crews, shuffled)

  claim if rank(crews, handicaps) returns standings { rank(shuffled, handicaps) == standings }
  claim if rank(crews, handicaps) fails refusal {
    rank(shuffled, handicaps) fails other and other == refusal
  }

  if rank(crews, handicaps) returns standings {
    if rank(shuffled, handicaps) returns others {
      only_one_ranking(standings, others, crews, handicaps)
    }
  }
}

pub proof fn order_of_fixed_allowances_is_ignored(
  crews: [Crew],
  rows: [Handicap],
  shuffled: [Handicap],
) {
  require is_permutation(rows, shuffled)

  claim if Table.new(rows) returns handicaps {
    if rank(crews, handicaps) returns standings { rank(crews, Table.new(shuffled)) == standings }
  }

  claim if Table.new(rows) returns handicaps {
    if rank(crews, handicaps) fails refusal {
      rank(crews, Table.new(shuffled)) fails other and other == refusal
    }
  }

  // Of several conflicts, the one that's named does depend on the order.
  claim (Table.new(rows) succeeds) == (Table.new(shuffled) succeeds)

  if Table.new(rows) returns handicaps {
    if Table.new(shuffled) returns reordered {
      same_handicaps_rank_alike(crews, handicaps, reordered)
    }
  }
}

pub proof fn order_of_published_rows_is_ignored(
  crews: [Crew],
  rows: [Row],
  shuffled: [Row],
  length_m: Int?,
) {
  require is_permutation(rows, shuffled)

  claim (Table.from_rows(rows, length_m) succeeds) == (Table.from_rows(shuffled, length_m) succeeds)

  claim if Table.from_rows(rows, length_m) returns handicaps {
    if rank(crews, handicaps) returns standings {
      rank(crews, Table.from_rows(shuffled, length_m)) == standings
    }
  }

  claim if Table.from_rows(rows, length_m) returns handicaps {
    if rank(crews, handicaps) fails refusal {
      rank(crews, Table.from_rows(shuffled, length_m)) fails other and other == refusal
    }
  }

  if Table.from_rows(rows, length_m) returns handicaps {
    if Table.from_rows(shuffled, length_m) returns reordered {
      same_handicaps_rank_alike(crews, handicaps, reordered)
    }
  }
}

// ---- Capitals ----
//
// `Table.new` and `Table.from_rows` claim that their tables compare labels exactly.

spec fn same_scope(a: Scope, b: Scope) -> Bool {
  match (a, b) {
    (:pair(w, x), :pair(y, z)) => same_letters(w, y) and same_letters(x, z)
    (:category(x), :category(y)) | (:boat_class(x), :boat_class(y)) => same_letters(x, y)
    else => false
  }
}

spec fn same_numbers(a: Row, b: Row) -> Bool { a == Row { ..b, scope: a.scope } }

spec fn has_row_like(scope: Scope, rows: [Row]) -> Bool {
  any row in rows { same_scope(row.scope, scope) }
}

// This is one of the organizer's rows for the scope, and all of those have its numbers.
spec fn is_row_like(found: Row, scope: Scope, rows: [Row]) -> Bool {
  rows.has(found) and same_scope(found.scope, scope) and every row in rows {
    if same_scope(row.scope, scope) { same_numbers(row, found) }
  }
}

// The tables have the same length, and read back the same rows for any labels.
spec fn agree(a: Table, b: Table) -> Bool {
  a.length_m() == b.length_m() and every category: Text, boat_class: Text {
    a.rows_that_apply(category, boat_class) == b.rows_that_apply(category, boat_class)
  }
}

spec fn is_retyped(a: Crew, b: Crew) -> Bool {
  a.bow == b.bow
    and a.raw_ms == b.raw_ms
    and same_letters(a.category, b.category)
    and same_letters(a.boat_class, b.boat_class)
}

// `Table.new` and `Table.from_rows` both claim `has_just`, so this covers a table from either.
pub proof fn only_capitals_are_overlooked(crew: Crew, rows: [Row], original: Table) {
  require original.has_just(rows)

  spec pair = Scope.pair(crew.category, crew.boat_class)
  spec category = Scope.category(crew.category)
  spec boat_class = Scope.boat_class(crew.boat_class)

  claim if original.ignoring_capitals() returns handicaps {
    found = handicaps.rows_for(crew.category, crew.boat_class)
    handicaps.length_m() == original.length_m()
      and if has_row_like(pair, rows) {
        found is [own] and is_row_like(own, pair, rows)
      } else if has_row_like(category, rows) and has_row_like(boat_class, rows) {
        found is [a, b] and is_row_like(a, category, rows) and is_row_like(b, boat_class, rows)
      } else {
        found.is_empty()
      }
  }

  if original.ignoring_capitals() returns handicaps {
    finds_a_row_like(pair, rows, handicaps)
    finds_a_row_like(category, rows, handicaps)
    finds_a_row_like(boat_class, rows, handicaps)
  }
}

pub proof fn asking_again_changes_nothing(original: Table) {
  claim if original.ignoring_capitals() returns once { agree(once.ignoring_capitals(), once) }
}

pub proof fn capitals_never_change_a_time(crew: Crew, retyped: Crew, handicaps: Table) {
  require not handicaps.compares_exactly(), is_retyped(crew, retyped)

  claim exact_time(crew, handicaps) == exact_time(retyped, handicaps)
  claim if adjusted_hundredths(crew, handicaps) returns time {
    adjusted_hundredths(retyped, handicaps) == time
  }

  claim handicaps.rows_for(crew.category, crew.boat_class)
    == handicaps.rows_for(retyped.category, retyped.boat_class)
  claim handicaps.allowance_ms(crew.category, crew.boat_class)
    == handicaps.allowance_ms(retyped.category, retyped.boat_class)

  same_letters_have_the_same_capitals(crew.category, retyped.category)
  same_letters_have_the_same_capitals(crew.boat_class, retyped.boat_class)
}

pub proof fn capitals_never_change_a_place(crews: [Crew], retyped: [Crew], handicaps: Table) {
  require not handicaps.compares_exactly()
  require crews.size == retyped.size, every at, crew in crews { is_retyped(crew, retyped[at]) }

  claim (rank(crews, handicaps) succeeds) == (rank(retyped, handicaps) succeeds)
  claim if rank(crews, handicaps) returns standings and rank(retyped, handicaps) returns others {
    every a in standings {
      every b in others {
        if a.crew.bow == b.crew.bow {
          a.adjusted_hundredths == b.adjusted_hundredths and a.place == b.place
        }
      }
    }
  }

  prove every at in 0..crews.size {
    exact_time(crews[at], handicaps) == exact_time(retyped[at], handicaps)
  } by {
    capitals_never_change_a_time(crews[at], retyped[at], handicaps)
  }

  if rank(crews, handicaps) returns standings and rank(retyped, handicaps) returns others {
    same_times_earn_the_same_places(standings, others, crews, retyped, handicaps)
  }
}

pub proof fn ignoring_capitals_ignores_the_order_of_rows(
  crews: [Crew],
  rows: [Row],
  shuffled: [Row],
  a: Table,
  b: Table,
) {
  require is_permutation(rows, shuffled), a.has_just(rows), b.has_just(shuffled)
  require a.length_m() == b.length_m()

  claim (a.ignoring_capitals() succeeds) == (b.ignoring_capitals() succeeds)
  claim if a.ignoring_capitals() returns handicaps { agree(handicaps, b.ignoring_capitals()) }
  claim if a.ignoring_capitals() returns handicaps and rank(crews, handicaps) returns standings {
    rank(crews, b.ignoring_capitals()) == standings
  }

  claim if a.ignoring_capitals() returns handicaps and rank(crews, handicaps) fails refusal {
    rank(crews, b.ignoring_capitals()) fails other and other == refusal
  }

  if a.ignoring_capitals() returns handicaps and b.ignoring_capitals() returns reordered {
    prove every scope: Scope {
      handicaps.row_matching(scope) == reordered.row_matching(scope)
    } by {
      only_one_spelling_is_least(scope, rows, handicaps, reordered)
    }

    same_handicaps_rank_alike(crews, handicaps, reordered)
  }
}

// ---- Refusals ----
//
// Each call claims when it fails, and what its failure names. The `must` lines in handicap.stet
// rule out a panic, an overflow and a call that never ends.

pub proof fn a_valid_race_is_never_refused(crews: [Crew], rows: [Handicap]) {
  require rows.all_distinct(row => (row.category, row.boat_class))
  require crews.all_distinct(crew => crew.bow)
  require every crew in crews {
    any row in rows {
      is_row_for(row, crew) and crew.raw_ms > max(0, row.allowance_ms)
    }
  }

  claim rank(crews, Table.new(rows)).size == crews.size
}

pub proof fn only_rows_that_would_conflict_are_refused(rows: [Row], original: Table) {
  require original.has_just(rows)

  claim (original.ignoring_capitals() succeeds) == every a in rows {
    every b in rows {
      if same_scope(a.scope, b.scope) { same_numbers(a, b) }
    }
  }

  same_scopes_have_the_same_capitals()
}
