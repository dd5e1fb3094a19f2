// Examples of each rule, by subject. The tests that compare with a model are in tests/.

// ---- Helpers ----

fn crew_of(bow: Int, category: Str, boat_class: Str, raw_ms: Int) -> Crew {
  Crew { bow, category, boat_class, raw_ms }
}

fn handicap_of(category: Str, boat_class: Str, allowance_ms: Int) -> Handicap {
  Handicap { category, boat_class, allowance_ms }
}

fn factor_row(scope: Scope, factor_millionths: Int) -> Row { Row { scope, factor_millionths } }

fn per_1000m_row(scope: Scope, allowance_ms_per_1000m: Int) -> Row {
  Row { scope, allowance_ms_per_1000m }
}

fn regatta_table() -> Table {
  Table.new([
    handicap_of("A", "1x", 0),
    handicap_of("D", "1x", 13_200),
    handicap_of("D", "2x", 11_400),
    handicap_of("A", "8+", -30_000),
  ])
}

const two_lists: List<Row> = [
  Row { scope: :category("A") },
  Row { scope: :category("D"), factor_millionths: 923_500 },
  Row { scope: :boat_class("1x") },
  Row { scope: :boat_class("4x"), factor_millionths: 1_187_300 },
]

const own_row = Row { scope: :pair("D", "4x"), allowance_ms: 10_000 }

fn any_scope() -> Scope {
  each(Scope.pair("D", "1x"), :category("D"), :boat_class("1x"))
}

fn two_spellings() -> (Scope, Scope) {
  each(
    (Scope.category("D"), Scope.category("d")),
    (:boat_class("4X"), :boat_class("4x")),
    (:pair("D", "4X"), :pair("D", "4x")),
    (:pair("D", "4x"), :pair("d", "4X")),
  )
}

// Adjusts a time by a table that has just this allowance, for the crew's pair.
fn adjust_by_pair(raw_ms: Int, allowance_ms: Int) -> Int {
  adjusted_hundredths(
    crew_of(7, "D", "1x", raw_ms),
    Table.new([handicap_of("D", "1x", allowance_ms)]),
  )
}

// Adjusts a time on the longest course, by a category's row and a class's that both have these
// parts.
fn adjust_by_two_lists(
  raw_ms: Int,
  factor_millionths: Int,
  allowance_ms_per_1000m: Int,
  allowance_ms: Int,
) -> Int {
  rows = [Scope.category("D"), :boat_class("1x")].map(scope => Row {
    scope,
    factor_millionths,
    allowance_ms_per_1000m,
    allowance_ms,
  })

  adjusted_hundredths(crew_of(7, "D", "1x", raw_ms), Table.from_rows(rows, 1_000_000))
}

// Returns each line of the ranking as its place, bow number and time.
fn lines(crews: [Crew], handicaps: Table) -> List<(Int, Int, Int)> {
  rank(crews, handicaps).map(line => (line.place, line.crew.bow, line.adjusted_hundredths))
}

// ---- Building a table of fixed allowances ----

test "a row may be repeated, but not contradicted" {
  expect Table.new([handicap_of("D", "1x", 5), handicap_of("D", "1x", 5)]).allowance_ms("D", "1x")
    == 5
  expect Table.new([
    handicap_of("D", "1x", 5),
    handicap_of("A", "1x", 0),
    handicap_of("D", "1x", 6),
  ]) fails ConflictingHandicaps { category: "D", boat_class: "1x" }
}

test "of several contradictions, the first row that contradicts an earlier one is named" {
  rows = [
    handicap_of("A", "1x", 0),
    handicap_of("D", "1x", 5),
    handicap_of("D", "1x", 6),
    handicap_of("A", "1x", 1),
  ]
  expect Table.new(rows) fails bad and "{bad}" == "category D, class 1x has two different handicaps"
}

test "a conflict's message names the category and the class" {
  conflict = ConflictingHandicaps { category: "D", boat_class: "1x" }
  expect "{conflict}" == "category D, class 1x has two different handicaps"
}

// ---- Building a table of published rows ----

test "a length is from 1 to 1,000,000 m, and is checked before any row" {
  expect Table.from_rows([], each(1, 1_000_000)) succeeds
  length_m = each(0, -1, 1_000_001, Int.min_value(), Int.max_value())
  expect Table.from_rows([factor_row(:category("D"), 0)], length_m) fails InvalidLength(bad)
    and bad.length_m == length_m
}

test "a factor is from 100,000 to 2,000,000" {
  scope = any_scope()
  expect Table.from_rows([factor_row(scope, each(100_000, 2_000_000))]) succeeds
  expect Table.from_rows([
    factor_row(scope, each(99_999, 2_000_001, 0, -923_500)),
  ]) fails InvalidRow(bad) and bad == InvalidRow { scope, fault: :factor_out_of_range }
}

test "an allowance per 1000 m is from -1,000,000 to 1,000,000" {
  scope = any_scope()
  expect Table.from_rows([per_1000m_row(scope, each(-1_000_000, 1_000_000))], 1_000) succeeds
  expect Table.from_rows(
    [per_1000m_row(scope, each(-1_000_001, 1_000_001))],
    1_000,
  ) fails InvalidRow(bad) and bad == InvalidRow { scope, fault: :per_1000m_out_of_range }
}

test "an allowance per 1000 m needs a length, unless it's 0" {
  expect Table.from_rows([per_1000m_row(:pair("D", "1x"), 0)]) succeeds
  rows = [per_1000m_row(:pair("D", "1x"), each(13_250, -1))]
  expect Table.from_rows(rows) fails InvalidRow { scope: :pair("D", "1x"), fault: :needs_length }
  expect Table.from_rows(rows, 0) fails InvalidLength { length_m: 0 }
}

test "a row with several faults is refused for the first of them" {
  first = Row { scope: :category("D") }
  worst = Row { ..first, factor_millionths: 0, allowance_ms_per_1000m: 1_000_001 }
  expect Table.from_rows([first, worst]) fails InvalidRow { fault: :factor_out_of_range, .. }
  expect Table.from_rows([first, per_1000m_row(first.scope, 1_000_001)]) fails InvalidRow {
    fault: :per_1000m_out_of_range,
    ..,
  }

  expect Table.from_rows([first, per_1000m_row(first.scope, 1)]) fails InvalidRow {
    fault: :needs_length,
    ..,
  }
}

test "rows for one scope conflict if any part differs, and a part left out equals its default" {
  first = Row { scope: any_scope() }
  same = Row { ..first, factor_millionths: 1_000_000, allowance_ms_per_1000m: 0, allowance_ms: 0 }
  expect Table.from_rows([first, same]) succeeds

  other = each(factor_row(first.scope, 1_000_001), per_1000m_row(first.scope, 1), Row {
    ..first,
    allowance_ms: 1,
  })

  expect Table.from_rows([first, other], 1_000) fails InvalidRow(bad)
    and bad == InvalidRow { scope: first.scope, fault: :conflict }
}

test "the first faulty row is named, and a category and a class with one label are unrelated" {
  valid = [
    factor_row(:category("D"), 923_500),
    Row { scope: :category("D"), factor_millionths: 923_500, allowance_ms: 0 },
    factor_row(:boat_class("D"), 2_000_000),
  ]

  mistyped = factor_row(:boat_class("8+"), 92_350)
  differing = factor_row(:category("D"), 923_501)
  expect Table.from_rows(valid) succeeds
  expect Table.from_rows(valid + [mistyped, differing]) fails InvalidRow {
    scope: :boat_class("8+"),
    fault: :factor_out_of_range,
  }

  expect Table.from_rows(valid + [differing]) fails InvalidRow {
    scope: :category("D"),
    fault: :conflict,
  }

  expect Table.from_rows(valid + [differing, mistyped]) fails InvalidRow {
    scope: :category("D"),
    fault: :conflict,
  }
}

test "a table's refusal says what's wrong, and which pair, category or class the row is for" {
  expect "{InvalidLength { length_m: 0 }}" == "a course of 0 m isn't from 1 to 1,000,000 m long"
  expect Fault.all.map(fault => "{InvalidRow { scope: :category("D"), fault }}") == [
    "category D has a factor that isn't from 100,000 to 2,000,000 millionths",
    "category D has an allowance per 1000 m that isn't from -1,000,000 to 1,000,000 ms",
    "category D has an allowance per 1000 m, but the course's length wasn't given",
    "category D has two different handicaps",
  ]

  expect "{Scope.boat_class("8+")}" == "class 8+"
  expect "{Scope.pair("D", "1x")}" == "category D, class 1x"
}

// ---- Reading a table back ----

test "a table gives back its length, if it has one" {
  expect Table.from_rows([], 5_000).length_m() == 5_000
  expect Table.from_rows(two_lists).length_m() is none
  expect regatta_table().length_m() is none
}

test "a handicap depends on both the category and the class" {
  handicaps = regatta_table()
  expect handicaps.allowance_ms("A", "1x") == 0
  expect handicaps.allowance_ms("D", "1x") == 13_200
  expect handicaps.allowance_ms("D", "2x") == 11_400
  expect handicaps.allowance_ms("A", "2x") is none
}

test "looking up an allowance never gives a part of a handicap" {
  own = Row { scope: :pair("D", "1x"), allowance_ms: 10_000 }
  expect Table.from_rows([own], 2_000).allowance_ms("D", "1x") == 10_000

  rows: List<Row> = each(
    [Row { ..own, factor_millionths: 999_999 }],
    [Row { ..own, allowance_ms_per_1000m: 1 }],
    [Row { ..own, scope: :category("D") }, Row { scope: :boat_class("1x") }],
  )

  expect Table.from_rows(rows, 2_000).allowance_ms("D", "1x") is none
}

test "reading back gives the category's row and then the class's" {
  handicaps = Table.from_rows(each(two_lists, two_lists.reversed()))
  expect handicaps.rows_for("D", "4x") == [two_lists[1], two_lists[3]]
  expect handicaps.allowance_ms("D", "4x") is none
}

test "reading back gives a pair's own row alone" {
  handicaps = Table.from_rows(two_lists + [own_row])
  expect handicaps.rows_for("D", "4x") == [own_row]
  expect handicaps.allowance_ms("D", "4x") == 10_000
  expect regatta_table().rows_for("D", "1x")
    == [Row { scope: :pair("D", "1x"), allowance_ms: 13_200 }]
}

test "no row applies unless both the category and the class have one" {
  (category, boat_class) = each(("D", "2x"), ("Z", "1x"), ("1x", "D"), ("D", ""), ("", "1x"))
  expect Table.from_rows(two_lists).rows_for(category, boat_class) == []
}

test "labels are compared exactly" {
  handicaps = regatta_table()
  expect handicaps.allowance_ms(each("d", "D ", ""), "1x") is none
  expect handicaps.allowance_ms("D1", "x") is none
  expect handicaps.allowance_ms("1x", "D") is none
}

test "the empty label is an ordinary one" {
  rows = [
    per_1000m_row(:pair("D", ""), 1),
    per_1000m_row(:category(""), 2),
    per_1000m_row(:boat_class(""), 3),
  ]
  handicaps = Table.from_rows(rows, 1_000)
  expect handicaps.rows_for("D", "") == [rows[0]]
  expect handicaps.rows_for("", "") == [rows[1], rows[2]]
  expect handicaps.rows_for(each("D", ""), "1x") == []
}

test "a pair's row with a mistyped label matches nobody, so the two lists apply" {
  mistyped = Row { scope: each(Scope.pair("D", "4x "), :pair("4x", "D")), allowance_ms: 10_000 }
  exact = Table.from_rows(two_lists + [mistyped])
  handicaps = each(exact, exact.ignoring_capitals())
  expect lines([crew_of(1, "D", "4x", 1_094_424), crew_of(2, "A", "1x", 1_150_000)], handicaps)
    == [(1, 2, 1150_00), (2, 1, 1200_00)]
  expect handicaps.rows_for("D", "4x") == [two_lists[1], two_lists[3]]
}

// ---- Adjusting a time ----

test "the crew's own allowance is taken off, and a negative one adds time" {
  handicaps = regatta_table()
  crew = crew_of(1, "D", "1x", 240_000)
  expect adjusted_hundredths(crew, handicaps) == 226_80
  expect adjusted_hundredths(Crew { ..crew, boat_class: "2x" }, handicaps) == 228_60
  expect adjusted_hundredths(Crew { ..crew, category: "A", boat_class: "8+" }, handicaps) == 270_00
}

test "a factor scales each crew's own time, exactly" {
  handicaps =
    Table.from_rows([Row { scope: :pair("A", "1x") }, factor_row(:pair("D", "1x"), 923_500)])
  crews = [
    crew_of(1, "D", "1x", 1_299_400),
    crew_of(2, "A", "1x", 1_200_000),
    crew_of(3, "D", "1x", 1_299_399),
    crew_of(4, "D", "1x", 1_290_000),
  ]

  expect lines(crews, handicaps)
    == [(1, 4, 1191_32), (2, 3, 1199_99), (3, 1, 1200_00), (3, 2, 1200_00)]
}

test "an allowance per 1000 m is scaled exactly to the course" {
  handicaps = Table.from_rows([per_1000m_row(:pair("D", "1x"), 13_250)], 4_702)
  expect lines([crew_of(1, "D", "1x", 1_262_307), crew_of(2, "D", "1x", 1_262_306)], handicaps)
    == [(1, 2, 1200_00), (2, 1, 1200_01)]
}

test "a category's factor and a class's both apply, with no rounding between them" {
  crews = [
    crew_of(1, "D", "4x", 1_094_424),
    crew_of(2, "A", "1x", 1_200_004),
    crew_of(3, "A", "4x", 1_010_000),
  ]
  expect lines(crews, Table.from_rows(two_lists))
    == [(1, 3, 1199_17), (2, 1, 1200_00), (2, 2, 1200_00)]
}

test "a factor doesn't scale an allowance" {
  rows = [
    per_1000m_row(:category("D"), 13_250),
    Row { scope: :boat_class("4x"), factor_millionths: 1_187_300, allowance_ms: -2_000 },
  ]

  expect adjusted_hundredths(crew_of(1, "D", "4x", 1_050_000), Table.from_rows(rows, 5_000))
    == 1182_42
}

test "all three parts of both rows apply, with one rounding at the end" {
  rows = [
    Row {
      ..factor_row(:category("D"), 923_500),
      allowance_ms_per_1000m: 2_500,
      allowance_ms: 1_500,
    },
    Row {
      ..factor_row(:boat_class("8+"), 1_250_000),
      allowance_ms_per_1000m: -1_250,
      allowance_ms: -403,
    },
  ]

  // The exact times are 1,147,405.1175 ms and 1,147,403.963125 ms.
  crews = [crew_of(1, "D", "8+", 1_000_004), crew_of(2, "D", "8+", 1_000_003)]
  expect lines(crews, Table.from_rows(rows, 4_702)) == [(1, 2, 1147_40), (2, 1, 1147_41)]
}

test "a pair's own row replaces the two lists, even if it has no parts" {
  crew = crew_of(1, "D", "4x", 1_094_424)
  expect lines([crew], Table.from_rows(two_lists + [own_row])) == [(1, 1, 1084_42)]
  expect adjusted_hundredths(crew, Table.from_rows(two_lists + [Row { scope: own_row.scope }]))
    == 1094_42
}

// ---- Rounding, and the extremes ----

test "halves go up, from an even hundredth and from an odd one" {
  expect adjust_by_pair(each(239_995..=240_004), 0) == 240_00
  expect adjust_by_pair(each(240_005..=240_014), 0) == 240_01
  expect adjust_by_pair(240_015, 0) == 240_02
}

test "a time is rounded once, after the allowance is taken off" {
  expect adjust_by_pair(240_005, 4) == 240_00
  expect adjust_by_pair(240_004, -1) == 240_01
  expect adjust_by_pair(240_010, 5) == 240_01
}

test "a trillionth of a millisecond decides the rounding" {
  // These make a raw time of 1 ms into 0.999999999999 ms.
  rows = [
    Row { ..factor_row(:category("D"), 999_999), allowance_ms: -4 },
    factor_row(:boat_class("1x"), 1_000_001),
  ]
  expect adjusted_hundredths(crew_of(1, "D", "1x", 1), Table.from_rows(rows)) == 0
}

test "the smallest and largest times are exact" {
  expect adjust_by_pair(1, 0) == 0
  expect adjust_by_pair(Int.max_value(), 0) == 922_337_203_685_477_581
  expect adjust_by_pair(Int.max_value(), Int.min_value()) == 1_844_674_407_370_955_162
}

test "no raw time or fixed allowance is too large" {
  expect adjust_by_two_lists(Int.max_value(), 2_000_000, -1_000_000, Int.min_value())
    == 5_534_023_222_312_865_484
  expect adjust_by_two_lists(1, 100_000, 1_000_000, Int.max_value()) fails InvalidCrew {
    bow: 7,
    problem: :adjusted_time_not_positive,
  }
}

// ---- Ranking ----

test "no crews make an empty ranking, and a lone crew wins" {
  expect lines([], regatta_table()) == []
  crew = crew_of(3, "D", "1x", 240_000)
  expect rank([crew], regatta_table()) == [Standing { place: 1, crew, adjusted_hundredths: 226_80 }]
}

test "an older crew can win on handicap" {
  expect lines([crew_of(1, "A", "1x", 230_000), crew_of(2, "D", "1x", 240_000)], regatta_table())
    == [(1, 2, 226_80), (2, 1, 230_00)]
}

test "equal rounded times share a place in bow order, whichever was faster before rounding" {
  crews = [
    crew_of(10, "A", "1x", 229_995),
    crew_of(4, "A", "1x", 230_005),
    crew_of(2, "A", "1x", 230_004),
    crew_of(9, "D", "1x", 243_200),
    crew_of(5, "A", "1x", 229_994),
  ]

  expect lines(crews, regatta_table())
    == [(1, 5, 229_99), (2, 2, 230_00), (2, 9, 230_00), (2, 10, 230_00), (5, 4, 230_01)]
}

test "first and last places can be shared" {
  crews = [
    crew_of(4, "A", "1x", 2_000),
    crew_of(3, "A", "1x", 1_000),
    crew_of(2, "A", "1x", 2_000),
    crew_of(1, "A", "1x", 1_000),
  ]
  expect lines(crews, regatta_table()) == [(1, 1, 1_00), (1, 3, 1_00), (3, 2, 2_00), (3, 4, 2_00)]
}

test "zero and negative bow numbers are listed in order in a tie" {
  crews = [
    crew_of(3, "A", "1x", 229_995),
    crew_of(0, "A", "1x", 230_000),
    crew_of(-2, "A", "1x", 230_004),
    crew_of(-7, "A", "1x", 230_005),
  ]

  expect lines(crews, Table.from_rows([Row { scope: :pair("A", "1x") }]))
    == [(1, -2, 230_00), (1, 0, 230_00), (1, 3, 230_00), (4, -7, 230_01)]
}

// ---- Refused crews ----

test "a raw time of zero or less is refused, even if the handicap would make it positive" {
  expect adjust_by_pair(each(0, -1, Int.min_value()), each(0, -30_000)) fails InvalidCrew {
    bow: 7,
    problem: :raw_time_not_positive,
  }
}

test "a table may have no rows, and a crew with no time is still refused for that first" {
  exact = each(Table.new([]), Table.from_rows([]))
  handicaps = each(exact, exact.ignoring_capitals())
  expect rank([], handicaps) == []
  expect rank([crew_of(5, "Z", "1x", 0)], handicaps) fails InvalidCrew {
    bow: 5,
    problem: :raw_time_not_positive,
  }
}

test "a crew that isn't in the table is refused" {
  expect adjusted_hundredths(crew_of(7, "Z", "1x", 240_000), regatta_table()) fails InvalidCrew {
    bow: 7,
    problem: :no_handicap,
  }
}

test "a crew that's in only one of the two lists has no handicap" {
  (category, boat_class) = each(("D", "2x"), ("Z", "4x"))
  crews = [crew_of(1, "D", "4x", 1_094_424), crew_of(2, category, boat_class, 1_100_000)]
  expect rank(crews, Table.from_rows(two_lists + [own_row])) fails InvalidCrew {
    bow: 2,
    problem: :no_handicap,
  }
}

test "a handicap that takes away all of the time is refused" {
  expect adjust_by_pair(240, each(240, 13_200, Int.max_value())) fails InvalidCrew {
    bow: 7,
    problem: :adjusted_time_not_positive,
  }
}

test "a crew is refused by its exact time, and not its rounded one" {
  handicaps = Table.from_rows([
    Row { scope: :pair("D", "1x"), factor_millionths: 500_000, allowance_ms: 100_000 },
  ])

  expect adjusted_hundredths(crew_of(7, "D", "1x", 200_000), handicaps) fails InvalidCrew {
    bow: 7,
    problem: :adjusted_time_not_positive,
  }

  expect adjusted_hundredths(crew_of(7, "D", "1x", 200_001), handicaps) == 0
}

test "a refusal's message names the crew and the problem" {
  expect Problem.all.map(problem => "{InvalidCrew { bow: 7, problem }}") == [
    "bow 7 has a raw time of zero or less",
    "bow 7 has a category and class that aren't in the handicap table",
    "bow 7 has a handicap that takes away all of its time",
  ]
}

test "an invalid crew stops the ranking, and the lowest such bow is reported" {
  expect lines(
    [crew_of(3, "A", "1x", 0), crew_of(1, "A", "1x", 230_000), crew_of(2, "Z", "1x", 230_000)],
    regatta_table(),
  ) fails InvalidCrew { bow: 2, problem: :no_handicap }
}

test "a repeated bow number is refused, even if the two crews are the same" {
  crews = [
    crew_of(1, "A", "1x", 230_000),
    crew_of(2, "A", "1x", 231_000),
    crew_of(1, "A", "1x", each(230_000, 232_000)),
  ]
  expect lines(crews, regatta_table()) fails DuplicateBow { bow: 1 }
  expect "{DuplicateBow { bow: 1 }}" == "bow 1 is used by more than one crew"
}

test "the lowest repeated bow is reported, ahead of any invalid crew" {
  crews =
    [5, 5, 3, 3].map(bow => crew_of(bow, "A", "1x", 230_000)) + [crew_of(1, "Z", "1x", 230_000)]
  expect lines(crews, regatta_table()) fails DuplicateBow { bow: 3 }
}

// ---- Ignoring capitals ----

test "a table that ignores capitals ranks crews as they were entered, and the original refuses" {
  original = Table.from_rows(two_lists)
  handicaps = original.ignoring_capitals()
  crews = [
    crew_of(1, "d", "4X", 1_094_424),
    crew_of(2, "A", "1X", 1_200_004),
    crew_of(3, "a", "4x", 1_010_000),
  ]

  expect lines(crews, handicaps) == [(1, 3, 1199_17), (2, 1, 1200_00), (2, 2, 1200_00)]
  expect rank(crews, handicaps).map(line => line.crew) == [crews[2], crews[0], crews[1]]
  expect handicaps.length_m() is none
  expect rank(crews, original) fails InvalidCrew { bow: 1, problem: :no_handicap }
}

test "a pair's row applies alone whatever the capitals, and is read back as it was spelled" {
  handicaps = Table.from_rows(two_lists + [own_row]).ignoring_capitals()
  crews = [crew_of(1, "d", "4X", 1_094_424), crew_of(2, "D", "4x", 1_094_425)]
  expect lines(crews, handicaps) == [(1, 1, 1084_42), (2, 2, 1084_43)]
  expect handicaps.rows_for("d", "4X") == [own_row]
  expect handicaps.allowance_ms("d", "4X") == 10_000
}

test "a pair's row in other capitals applies ahead of two lists that match exactly" {
  own = Row { ..own_row, scope: :pair("d", "4X") }
  handicaps = Table.from_rows(two_lists + [own]).ignoring_capitals()
  expect handicaps.rows_for("D", "4x") == [own]
  expect adjusted_hundredths(crew_of(1, "D", "4x", 1_094_424), handicaps) == 1084_42
}

test "a table of fixed allowances can ignore capitals, but not spaces" {
  handicaps = Table.new([handicap_of("Mixed D", "2x", 13_200)]).ignoring_capitals()
  expect adjusted_hundredths(crew_of(1, "MIXED d", "2X", 243_204), handicaps) == 230_00
  expect adjusted_hundredths(crew_of(1, "MixedD", "2x", 243_204), handicaps) fails InvalidCrew {
    bow: 1,
    problem: :no_handicap,
  }
}

test "letters beyond a to z must match exactly, and asking a second time changes nothing" {
  rows = [
    per_1000m_row(:category("Élite"), 13_250),
    Row { scope: :boat_class("4X"), factor_millionths: 1_187_300, allowance_ms: -2_000 },
  ]

  once = Table.from_rows(rows, 5_000).ignoring_capitals()
  handicaps = each(once, once.ignoring_capitals())
  expect adjusted_hundredths(crew_of(1, "ÉLITE", "4x", 1_050_000), handicaps) == 1182_42
  expect handicaps.rows_for("ÉLITE", "4x") == rows
  expect handicaps.length_m() == 5_000
  expect adjusted_hundredths(crew_of(1, "élite", "4x", 1_050_000), handicaps) fails InvalidCrew {
    bow: 1,
    problem: :no_handicap,
  }
}

test "a letter under a separate accent is one of a to z, and isn't the one-character form" {
  handicaps = Table.new([handicap_of("E\u{301}lite", "1x", 5_000)]).ignoring_capitals()
  expect adjusted_hundredths(crew_of(1, "e\u{301}lite", "1x", 240_000), handicaps) == 235_00
  expect adjusted_hundredths(crew_of(1, "\u{C9}lite", "1x", 240_000), handicaps) fails InvalidCrew {
    bow: 1,
    problem: :no_handicap,
  }
}

test "a category and a class stay unrelated when capitals are ignored" {
  rows = [factor_row(:category("x"), 900_000), factor_row(:boat_class("X"), 1_100_000)]
  handicaps = Table.from_rows(rows).ignoring_capitals()
  expect adjusted_hundredths(crew_of(1, "X", "x", 1_000_000), handicaps) == 990_00
  expect adjusted_hundredths(crew_of(1, "X", "1x", 1_000_000), handicaps) fails InvalidCrew {
    bow: 1,
    problem: :no_handicap,
  }
}

// ---- Rows that differ only in capitals ----

test "rows that differ only in capitals are refused if any part differs" {
  (scope, other) = two_spellings()
  differing = each(factor_row(other, 1_000_001), per_1000m_row(other, 1), Row {
    scope: other,
    allowance_ms: 1,
  })

  rows: List<Row> = [Row { scope }, differing]
  expect Table.from_rows(rows, 1_000).ignoring_capitals() fails bad
    and bad == ConflictingSpellings { scope, other }
  expect Table.from_rows(rows.reversed(), 1_000).ignoring_capitals() fails bad
    and bad == ConflictingSpellings { scope: other, other: scope }
}

test "a refusal to ignore capitals names both spellings, and the original still works" {
  original = Table.new([handicap_of("D", "1x", 5), handicap_of("d", "1x", 6)])
  expect original.ignoring_capitals() fails bad
    and "{bad}"
      == "category D, class 1x and category d, class 1x differ only in capitals, but have different "
        + "handicaps"
  expect original.allowance_ms("D", "1x") == 5 and original.allowance_ms("d", "1x") == 6
}

test "rows that no crew uses can stop a table from ignoring capitals" {
  original = Table.from_rows(
    two_lists + [Row { scope: :category("M") }, factor_row(:category("m"), 900_000)]
  )
  expect original.ignoring_capitals() fails bad
    and "{bad}" == "category M and category m differ only in capitals, but have different handicaps"
  expect lines([crew_of(1, "D", "4x", 1_094_424), crew_of(2, "A", "1x", 1_150_000)], original)
    == [(1, 2, 1150_00), (2, 1, 1200_00)]
}

test "rows that differ only in capitals and agree apply once, and are read back one way" {
  (first, second) = two_spellings()
  rows = [factor_row(first, 900_000), factor_row(second, 900_000)] + match first {
    :pair(_, _) => List<Row>()
    :category(_) => [Row { scope: :boat_class("4x") }]
    :boat_class(_) => [Row { scope: :category("D") }]
  }

  handicaps = Table.from_rows(each(rows, rows.reversed())).ignoring_capitals()
  crew = crew_of(1, each("D", "d"), each("4X", "4x"), 1_000_000)
  expect adjusted_hundredths(crew, handicaps) == 900_00
  read_back = handicaps.rows_for(crew.category, crew.boat_class)
  expect read_back.has(rows[0]) and not read_back.has(rows[1])
}

test "the spelling that's read back has a capital where they first differ" {
  rows = [
    handicap_of("mixed", "2x", 13_200),
    handicap_of("mIXED", "2x", 13_200),
    handicap_of("Mixed", "2x", 13_200),
  ]
  handicaps = Table.new(each(rows, rows.reversed())).ignoring_capitals()
  expect adjusted_hundredths(crew_of(1, "MIXED", "2X", 243_204), handicaps) == 230_00
  expect handicaps.rows_for("MIXED", "2X")
    == [Row { scope: :pair("Mixed", "2x"), allowance_ms: 13_200 }]
}
