// Runs fields and tables far larger than a real regatta's, to catch work that grows too fast.
import handicap { Crew, Row, Table, rank }
import random
import ./inputs { handicaps_of }

test "a field far larger than any regatta's is ranked, with ten crews in each tie" {
  // At this size, comparing each crew with every other one runs past a test's limit.
  size = 500_000
  var crews = List.filled_by(size, at => Crew {
    bow: at,
    category: "A",
    boat_class: "1x",
    raw_ms: 1_000_004 - at,
  })

  var rng = random.new(1)
  rng.shuffle(edit crews)

  standings = rank(crews, Table.new(handicaps_of([0; 4])))
  expect standings.size == size
  for at, standing in standings {
    first_of_tie = at - at % 10
    expect standing.place == first_of_tie + 1
    expect standing.crew.bow == size - 10 - first_of_tie + at % 10
  }
}

test "a table far larger than any regatta's is built, and each crew gets its own two rows" {
  // At this size, comparing each row with every earlier one runs past a test's limit.
  size = 200_000
  rows = List.filled_by(size, at => Row { scope: :category("{at}"), allowance_ms: 20 * at })
    + List.filled_by(size, at => Row {
      scope: :boat_class("{at}"),
      allowance_ms_per_1000m: -5 * at,
    })

  crews = List.filled_by(size, at => Crew {
    bow: at,
    category: "{at}",
    boat_class: "{at}",
    raw_ms: 10 * size,
  })

  standings = rank(crews, Table.from_rows(rows, 2_000))
  expect standings.size == size
  for at, standing in standings {
    expect standing.crew.bow == size - 1 - at and standing.adjusted_hundredths == at + 1
  }
}

test "a table far larger than any regatta's ignores capitals, and each crew gets its own row" {
  // At this size, comparing each row with every other row or crew runs past a test's limit.
  size = 200_000
  rows = List.filled_by(size, at => Row { scope: :pair("d{at}", "4X"), allowance_ms: 10 * at })
  crews = List.filled_by(size, at => Crew {
    bow: at,
    category: "D{at}",
    boat_class: "4x",
    raw_ms: 10 * size,
  })

  standings = rank(crews, Table.from_rows(rows).ignoring_capitals())
  expect standings.size == size
  for at, standing in standings {
    expect standing.crew.bow == size - 1 - at and standing.adjusted_hundredths == at + 1
  }
}
