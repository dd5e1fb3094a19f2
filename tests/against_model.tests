// Compares the package, as its users see it, with the slow model. A helper whose name begins with
// `package_` calls the package, and nothing in `model` does.
import handicap {
  ConflictingSpellings, Crew, DuplicateBow, Handicap, InvalidCrew, InvalidLength, InvalidRow, Row,
  Scope, Standing, Table, rank,
}
import random
import ./inputs {
  Allowance, Entry, Length, Parts, Slips, crew_of, crew_of_each_pair, handicaps_of, respelled,
  row_with, scopes,
}
import ./model { Outcome, Regatta, regatta_of }

fn package_table(regatta: Regatta) -> Table {
  handicaps = Table.from_rows(regatta.rows, regatta.length_m)
  if regatta.ignores_capitals { handicaps.ignoring_capitals() } else { handicaps }
}

// The outcome with a table from `Table.new`.
fn package_fixed_outcome(crews: [Crew], rows: [Handicap]) -> Outcome {
  handicaps = Table.new(rows) catch conflict { return :conflict(conflict) }
  package_rank_outcome(crews, handicaps)
}

// The outcome with a table from `Table.from_rows`, which may then be asked to ignore capitals.
fn package_published_outcome(crews: [Crew], regatta: Regatta) -> Outcome {
  handicaps = package_table(regatta) catch failure {
    return match failure {
      InvalidLength(bad) => :bad_length(bad)
      InvalidRow(bad) => :bad_row(bad)
      ConflictingSpellings(bad) => :spellings(bad)
    }
  }

  package_rank_outcome(crews, handicaps)
}

// The outcome with a table of either kind, once it's built.
fn package_rank_outcome(crews: [Crew], handicaps: Table) -> Outcome {
  standings = rank(crews, handicaps) catch failure {
    return match failure {
      DuplicateBow(repeat) => :repeat(repeat)
      InvalidCrew(bad) => :bad(bad)
    }
  }

  :ranked(standings)
}

// ---- Fixed allowances ----

test "any order of crews and handicaps gives the model's ranking" (
  entries: List<Entry>,
  allowances: [Allowance; 4],
  seed: Int,
) {
  var crews = List.filled_by(entries.size, at => crew_of(at + 1, entries[at]))
  var rows = handicaps_of(allowances)
  expected = model.ranking(crews, regatta_of(rows))

  var rng = random.new(seed)
  rng.shuffle(edit crews)
  rng.shuffle(edit rows)
  expect rank(crews, Table.new(rows)) == expected
}

test "a race with slips in its data gets the model's ranking or refusal, in any order of crews" (
  first: Entry,
  others: List<Entry>,
  allowances: [Allowance; 4],
  slips: Slips,
  seed: Int,
) {
  entries = [first] + others
  var crews = List.filled_by(entries.size, at => crew_of(at - 3, entries[at]))
  var rows = handicaps_of(allowances)
  var rng = random.new(seed)
  for slip in slips {
    crew = rng.below(crews.size)
    row = rng.below(rows.size)
    match slip {
      :reuse_bow => crews[crew].bow = crews[rng.below(crews.size)].bow
      :no_time => crews[crew].raw_ms = 0
      :tiny_time(ms) => crews[crew].raw_ms = ms
      :unknown_class => crews[crew].boat_class = "1X"
      :drop_row => _ = rows.remove(row)
      :repeat_row => rows.push(rows[row])
      :add_row(allowance_ms) => rows.push(Handicap { ..rows[row], allowance_ms })
    }
  }

  rng.shuffle(edit rows)
  expected = model.fixed_outcome(crews, rows)
  for _ in 0..3 {
    rng.shuffle(edit crews)
    expect package_fixed_outcome(crews, rows) == expected
  }
}

test "every field of three, with each kind of fault in each order, agrees with the model" {
  rows = handicaps_of([0, 0, 10, 0])
  var choices = List<Crew>()
  for bow in [Int.min_value(), 0, Int.max_value()] {
    for category in ["A", "D", "Z"] {
      for raw_ms in [0, 10, 20] {
        choices.push(Crew { bow, category, boat_class: "1x", raw_ms })
      }
    }
  }

  for a in choices {
    for b in choices {
      for c in choices {
        expect package_fixed_outcome([a, b, c], rows) == model.fixed_outcome([a, b, c], rows)
      }
    }
  }
}

test "every table of four rows, with repeats and conflicts in each order, agrees with the model" {
  crews = [crew_of(1, Entry { is_older: true, is_eight: false, gap_ms: 0 })]
  choices = handicaps_of([0; 4]) + handicaps_of([10; 4])
  for a in choices {
    for b in choices {
      for c in choices {
        for d in choices {
          expect package_fixed_outcome(crews, [a, b, c, d])
            == model.fixed_outcome(crews, [a, b, c, d])
        }
      }
    }
  }
}

// ---- Published rows ----

test "any parts, length and raw time give the model's time or refusal" (
  parts: [Parts; 5],
  length_m: Length,
  raw_ms: Int,
) {
  regatta = Regatta { rows: List.filled_by(5, at => row_with(scopes[at], parts[at])), length_m }
  for crew in crew_of_each_pair(raw_ms) {
    expect package_published_outcome([crew], regatta) == model.published_outcome([crew], regatta)
  }
}

test "a close race with published handicaps gets the model's ranking, in any order" (seed: Int) {
  // These are near enough for crews of different pairs to tie, or to be a fraction of a ms apart.
  var rng = random.new(seed)
  var regatta = Regatta { rows: [], length_m: 1 + rng.below(6_000) }
  for scope in scopes {
    parts = Parts {
      factor: 999_990 + rng.below(21),
      ms_per_1000m: rng.below(7) - 3,
      fixed_ms: rng.below(21) - 10,
    }

    regatta.rows.push(row_with(scope, parts))
  }

  var crews =
    List.filled_by(40, bow => Crew { ..crew_of_each_pair(1_200_000 + rng.below(40))[bow % 4], bow })
  expected = model.ranking(crews, regatta)
  rng.shuffle(edit crews)
  rng.shuffle(edit regatta.rows)
  expect package_published_outcome(crews, regatta) == :ranked(expected)
}

test "every table of three rows, of each scope and with each fault, agrees with the model" {
  var choices = List<Row>()
  for scope in scopes[1..] {
    for factor_millionths in [99_999, 923_500, 1_000_000] {
      for allowance_ms_per_1000m in [0, 13_250, 1_000_001] {
        choices.push(Row { scope, factor_millionths, allowance_ms_per_1000m })
      }
    }
  }

  length_m: Int? = each(none, 0, 4_702)
  for a in choices {
    for b in choices {
      for c in choices {
        regatta = Regatta { rows: [a, b, c], length_m }
        for crew in crew_of_each_pair(1_262_307) {
          expect package_published_outcome([crew], regatta)
            == model.published_outcome([crew], regatta)
        }
      }
    }
  }
}

// ---- Capitals ----

test "every table of three rows, in each spelling, agrees with the model" {
  labels: List<Text> = ["D", "d"]
  var spelled = List<Scope>(), crews = List<Crew>()
  for category in labels {
    spelled.extend([:category(category), :boat_class(category)])
    for boat_class in labels {
      spelled.push(:pair(category, boat_class))
      crews.push(Crew { bow: crews.size, category, boat_class, raw_ms: 240_000 })
    }
  }

  choices = spelled.flat_map(scope => [0, 10].map(allowance_ms => Row { scope, allowance_ms }))
  ignores_capitals = each(false, true)
  for a in choices {
    for b in choices {
      for c in choices {
        regatta = Regatta { rows: [a, b, c], ignores_capitals }
        expect package_published_outcome(crews, regatta) == model.published_outcome(crews, regatta)

        handicaps = package_table(regatta) catch _ { continue }  // The refusal was compared above.
        for crew in crews {
          expect handicaps.rows_for(crew.category, crew.boat_class) == model.rows_for(crew, regatta)
        }
      }
    }
  }
}

test "any two characters match in a label just when the model says that they do" {
  // Unicode's own rules would also pair each of the last five with another of these.
  labels = List.filled_by(128, code => "4{Char(u8(code))}") + ["4É", "4é", "4ı", "4ſ", "4\u{212A}"]
  for spelled in labels {
    regatta = Regatta { rows: [Row { scope: :pair(spelled, spelled) }], ignores_capitals: true }
    handicaps = package_table(regatta)
    for entered in labels {
      is_match = model.same_label(entered, spelled)
      expect (handicaps.allowance_ms(entered, spelled) is not none) == is_match
      expect (handicaps.allowance_ms(spelled, entered) is not none) == is_match
    }
  }
}

test "a race that's entered in any capitals gets the times and places of the exact one" (
  entries: List<Entry>,
  allowances: [Allowance; 4],
  seed: Int,
) {
  var rng = random.new(seed)
  crews = List.filled_by(entries.size, at => crew_of(at, entries[at]))
  retyped = crews.map(crew => Crew {
    ..crew,
    category: respelled(crew.category, edit rng),
    boat_class: respelled(crew.boat_class, edit rng),
  })

  rows = handicaps_of(allowances)
  expect rank(retyped, Table.new(rows).ignoring_capitals())
    == model.ranking(crews, regatta_of(rows))
      .map(standing => Standing { ..standing, crew: retyped[standing.crew.bow] })
}
