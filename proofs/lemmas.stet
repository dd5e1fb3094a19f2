// The lemmas that proved.stet's rules are proved with. None of them is a rule itself.

part of proved

// ---- Rankings ----

// The crew's adjusted time in hundredths. The 0 only gives this a value for every crew, since a
// ranked crew always has a handicap.
spec fn time_of(crew: Crew, handicaps: Table) -> Int {
  exact = exact_time(crew, handicaps) else return 0
  (exact + 5 * ms).floor_div(10 * ms)
}

spec fn times_of(crews: [Crew], handicaps: Table) -> [Int] {
  crews.map(crew => time_of(crew, handicaps))
}

spec fn is_ahead(a: Crew, b: Crew, handicaps: Table) -> Bool {
  (time_of(a, handicaps), a.bow) < (time_of(b, handicaps), b.bow)
}

proof fn each_standing_has_its_crews_time(standings: [Standing], crews: [Crew], handicaps: Table) {
  require is_ranking(standings, crews, handicaps)

  claim every standing in standings {
    crews.has(standing.crew) and standing.adjusted_hundredths == time_of(standing.crew, handicaps)
  }
}

// The rules leave no choice, so any two lists that follow them are the same.
proof fn only_one_ranking(a: [Standing], b: [Standing], crews: [Crew], handicaps: Table) {
  require is_ranking(a, crews, handicaps), is_ranking(b, crews, handicaps)

  claim identical(a, b)

  crews_a = a.map(standing => standing.crew)
  crews_b = b.map(standing => standing.crew)
  each_standing_has_its_crews_time(a, crews, handicaps)
  each_standing_has_its_crews_time(b, crews, handicaps)
  permutation_transitive(crews_a, crews, crews_b)
  permutation_sorted(crews_a, crews_b, (x, y) => is_ahead(x, y, handicaps))
  prove every at in 0..a.size { a[at].crew == b[at].crew }
}

proof fn same_handicaps_rank_alike(crews: [Crew], a: Table, b: Table) {
  require agree(a, b)

  claim if rank(crews, a) returns standings { rank(crews, b) == standings }

  if rank(crews, a) returns standings {
    if rank(crews, b) returns others { only_one_ranking(standings, others, crews, a) }
  }
}

proof fn places_follow_from_times(standings: [Standing], crews: [Crew], handicaps: Table) {
  require is_ranking(standings, crews, handicaps)

  claim every standing in standings {
    standing.place
      == 1 + times_of(crews, handicaps).count(time => time < standing.adjusted_hundredths)
  }

  // The standings have the times of the crews that they list.
  each_standing_has_its_crews_time(standings, crews, handicaps)
  listed = standings.map(standing => standing.crew)
  times = standings.map(standing => standing.adjusted_hundredths)
  prove identical(times, times_of(listed, handicaps))

  // Those are the race's crews in another order.
  permutation_map(listed, crews, crew => time_of(crew, handicaps))

  // So both lists have as many times that are faster than a given one.
  prove is_permutation(times, times_of(crews, handicaps))
}

proof fn same_times_earn_the_same_places(
  standings: [Standing],
  others: [Standing],
  crews: [Crew],
  retyped: [Crew],
  handicaps: Table,
) {
  require is_ranking(standings, crews, handicaps), is_ranking(others, retyped, handicaps)
  require crews.all_distinct(crew => crew.bow), crews.size == retyped.size
  require every at, crew in crews {
    crew.bow == retyped[at].bow and time_of(crew, handicaps) == time_of(retyped[at], handicaps)
  }

  claim every a in standings {
    every b in others {
      if a.crew.bow == b.crew.bow {
        a.adjusted_hundredths == b.adjusted_hundredths and a.place == b.place
      }
    }
  }

  each_standing_has_its_crews_time(standings, crews, handicaps)
  each_standing_has_its_crews_time(others, retyped, handicaps)
  places_follow_from_times(standings, crews, handicaps)
  places_follow_from_times(others, retyped, handicaps)
  prove identical(times_of(crews, handicaps), times_of(retyped, handicaps))
}

// ---- Capitals ----

proof fn same_letters_have_the_same_capitals(a: Text, b: Text) {
  claim same_letters(a, b) == (a.upper_ascii() == b.upper_ascii())
}

proof fn same_scopes_have_the_same_capitals() {
  claim every a: Scope, b: Scope { same_scope(a, b) == (in_capitals(a) == in_capitals(b)) }
}

proof fn finds_a_row_like(scope: Scope, rows: [Row], handicaps: Table) {
  require handicaps.has_just(rows), handicaps.finds_the_least_spellings()

  claim (handicaps.row_matching(scope) is not none) == has_row_like(scope, rows)
  claim if handicaps.row_matching(scope) is some(found) { is_row_like(found, scope, rows) }

  same_scopes_have_the_same_capitals()
}

proof fn only_one_spelling_is_least(scope: Scope, rows: [Row], a: Table, b: Table) {
  require a.has_just(rows), a.finds_the_least_spellings()
  require b.has_just(rows), b.finds_the_least_spellings()

  claim a.row_matching(scope) == b.row_matching(scope)
}
