fn row(category: Str, boat_class: Str, allowance_ms: Int) -> Handicap {
  Handicap { category, boat_class, allowance_ms }
}

fn regatta_table() -> Table {
  Table.new([
    row("A", "1x", 0),
    row("D", "1x", 13_200),
    row("D", "2x", 11_400),
    row("A", "8+", -30_000),
  ])
}

test "a handicap depends on both the category and the class" {
  handicaps = regatta_table()
  expect handicaps.allowance_ms("A", "1x") == 0
  expect handicaps.allowance_ms("D", "1x") == 13_200
  expect handicaps.allowance_ms("D", "2x") == 11_400
  expect handicaps.allowance_ms("A", "2x") is none
}

test "labels are compared exactly" {
  handicaps = regatta_table()
  expect handicaps.allowance_ms(each("d", "D ", ""), "1x") is none
  expect handicaps.allowance_ms("D1", "x") is none
  expect handicaps.allowance_ms("1x", "D") is none
}

test "a row may be repeated, but not contradicted" {
  expect Table.new([row("D", "1x", 5), row("D", "1x", 5)]).allowance_ms("D", "1x") == 5
  expect Table.new([
    row("D", "1x", 5),
    row("A", "1x", 0),
    row("D", "1x", 6),
  ]) fails ConflictingHandicaps { category: "D", boat_class: "1x" }
}

test "a conflict's message names the category and the class" {
  conflict = ConflictingHandicaps { category: "D", boat_class: "1x" }
  expect "{conflict}" == "category D, class 1x has two different handicaps"
}
