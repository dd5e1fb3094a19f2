// Proves things from outside the package, as a program that imports it may. Such proofs can use any
// pub spec function, so this stops building if one is renamed, and stops proving if one says less.
import handicap { Crew, Handicap, InvalidCrew, Row, Scope, Standing, Table }

pub proof fn each_allowance_is_read_back(rows: [Handicap], row: Handicap) {
  require rows.has(row)

  claim if Table.new(rows) returns handicaps {
    handicaps.allowance_ms(row.category, row.boat_class) == row.allowance_ms
  }
}

pub proof fn no_other_allowance_is_read_back(rows: [Handicap], category: Text, boat_class: Text) {
  require every row in rows { row.category != category or row.boat_class != boat_class }

  claim if Table.new(rows) returns handicaps {
    handicaps.allowance_ms(category, boat_class) is none
  }
}

pub proof fn fixed_allowances(a: Handicap, b: Handicap) {
  claim (Table.new([a, b]) succeeds) == not handicap.conflict(a, b)
  claim handicap.is_first_contradiction(1, [a, b]) == handicap.conflict(a, b)
  claim Table.new([a]).has_just([handicap.as_row(a)])
}

pub proof fn published_rows(row: Row, length_m: Int?) {
  claim handicap.are_valid_before(1, [row], length_m)
    == (handicap.first_fault(row, [], length_m) is none)
  claim if Table.from_rows([row], length_m) returns handicaps {
    handicap.is_valid_length(length_m) and handicaps.compares_exactly()
  }
}

pub proof fn capitals(original: Table, a: Scope, b: Scope) {
  claim if original.ignoring_capitals() returns handicaps {
    handicaps.has_same_handicaps(original)
      and handicaps.finds_the_least_spellings()
      and not original.has_conflicting_spellings(a, b)
  }
}

pub proof fn times(crew: Crew, handicaps: Table, invalid: InvalidCrew) {
  claim if handicaps.rows_that_apply(crew.category, crew.boat_class) is [own] {
    handicap.exact_time(crew, handicaps)
      == crew.raw_ms * own.factor_millionths * 1_000_000
        - handicap.exact_allowance(own, handicaps.length_m() else 0)
  }

  claim if handicap.adjusted_hundredths(crew, handicaps) returns time {
    handicap.can_be_adjusted(crew, handicaps)
      and handicap.is_adjusted_time(time, crew, handicaps)
      and not handicap.is_refusal_of(invalid, crew, handicaps)
  }
}

pub proof fn places(crews: [Crew], handicaps: Table, a: Standing, b: Standing) {
  claim if handicap.rank(crews, handicaps) returns standings {
    handicap.can_be_ranked(crews, handicaps) and handicap.is_ranking(standings, crews, handicaps)
  }

  claim if handicap.count_faster([a], b.adjusted_hundredths) == 1 {
    handicap.is_listed_before(a, b)
  }
}

pub proof fn refused_races(crews: [Crew], handicaps: Table, bow: Int, invalid: InvalidCrew) {
  claim if handicap.is_lowest_repeat(bow, crews) { handicap.count_with_bow(crews, bow) > 1 }
  claim if handicap.is_lowest_invalid(invalid, crews, handicaps) {
    not handicap.can_be_ranked(crews, handicaps)
  }
}
