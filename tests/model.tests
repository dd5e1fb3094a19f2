// Compares the package, as its users see it, with a slow model that's written from the rules.
import handicap {
  ConflictingHandicaps, Crew, DuplicateBow, Handicap, InvalidCrew, Problem, Standing, Table, rank,
}
import random

const categories: List<Text> = ["A", "D"]
const boat_classes: List<Text> = ["1x", "8+"]

// The ranges are narrow, so that most fields have ties and exact halves.
type Allowance = Int where -20 <= it <= 20
type Gap = Int where 0 <= it <= 40
type Entry { is_older: Bool, is_eight: Bool, gap_ms: Gap }

fn rows_of(allowances: [Allowance; 4]) -> List<Handicap> {
  List.filled_by(4, at => Handicap {
    category: categories[at / 2],
    boat_class: boat_classes[at % 2],
    allowance_ms: allowances[at],
  })
}

fn crew_of(bow: Int, entry: Entry) -> Crew {
  Crew {
    bow,
    category: categories[Int(entry.is_older)],
    boat_class: boat_classes[Int(entry.is_eight)],
    raw_ms: 240_000 + entry.gap_ms,
  }
}

fn model_allowance(category: Str, boat_class: Str, rows: [Handicap]) -> Int? {
  rows.first_where(row => row.category == category and row.boat_class == boat_class)?.allowance_ms
}

fn model_time(crew: Crew, rows: [Handicap]) -> Int {
  allowance_ms = model_allowance(crew.category, crew.boat_class, rows)
    else panic("a crew with no row is refused before it's timed")
  ms = crew.raw_ms - allowance_ms
  if ms % 10 >= 5 { ms / 10 + 1 } else { ms / 10 }
}

// Takes crews that are in bow order, and hands out each place in turn.
fn model_ranking(crews: [Crew], rows: [Handicap]) -> List<Standing> {
  var standings = List<Standing>()
  for place in 1..=crews.size {
    for crew in crews {
      time = model_time(crew, rows)
      if crews.count(other => model_time(other, rows) < time) == place - 1 {
        standings.push(Standing { place, crew, adjusted_hundredths: time })
      }
    }
  }

  standings
}

test "any order of crews and handicaps gives the model's ranking" (
  entries: List<Entry>,
  allowances: [Allowance; 4],
  seed: Int,
) {
  var crews = List.filled_by(entries.size, at => crew_of(at + 1, entries[at]))
  var rows = rows_of(allowances)
  expected = model_ranking(crews, rows)

  var rng = random.new(seed)
  rng.shuffle(edit crews)
  rng.shuffle(edit rows)
  expect rank(crews, Table.new(rows)) == expected
}

type Outcome =
  | ranked(List<Standing>)
  | conflict(ConflictingHandicaps)
  | repeat(DuplicateBow)
  | bad(InvalidCrew)

fn outcome(crews: [Crew], rows: [Handicap]) -> Outcome {
  standings = rank(crews, Table.new(rows)) catch failure {
    return match failure {
      ConflictingHandicaps(conflict) => :conflict(conflict)
      DuplicateBow(repeat) => :repeat(repeat)
      InvalidCrew(bad) => :bad(bad)
    }
  }

  :ranked(standings)
}

fn model_problem(crew: Crew, rows: [Handicap]) -> Problem? {
  if crew.raw_ms <= 0 { return :raw_time_not_positive }
  allowance_ms = model_allowance(crew.category, crew.boat_class, rows) else return :no_handicap
  if allowance_ms >= crew.raw_ms { :adjusted_time_not_positive } else { none }
}

// Takes any crews and rows, and looks for each kind of fault in the order that NOTES.md gives.
fn model_outcome(crews: [Crew], rows: [Handicap]) -> Outcome {
  for row in rows {
    if model_allowance(row.category, row.boat_class, rows) != row.allowance_ms {
      return :conflict(ConflictingHandicaps { category: row.category, boat_class: row.boat_class })
    }
  }

  bows = crews.map(crew => crew.bow)
  if bows.filter(bow => bows.count(other => other == bow) > 1).min() is some(bow) {
    return :repeat(DuplicateBow { bow })
  }

  invalid = crews.filter_map(crew => model_problem(crew, rows)
    .map(problem => InvalidCrew { bow: crew.bow, problem }))

  if invalid.min_by(each => each.bow) is some(lowest) { return :bad(lowest) }
  :ranked(model_ranking(crews.sorted_by(crew => crew.bow), rows))
}

// Each of these spoils a crew or a row that's picked at random. There are only a few at a time, or
// the first kind of refusal would hide the others.
type Slip =
  | reuse_bow
  | no_time
  | tiny_time(Allowance)
  | unknown_class
  | drop_row
  | repeat_row
  | add_row(Allowance)

type Slips = List<Slip> where it.size <= 4

test "a race with slips in its data gets the model's ranking or refusal, in any order of crews" (
  first: Entry,
  others: List<Entry>,
  allowances: [Allowance; 4],
  slips: Slips,
  seed: Int,
) {
  entries = [first] + others
  var crews = List.filled_by(entries.size, at => crew_of(at - 3, entries[at]))
  var rows = rows_of(allowances)
  var rng = random.new(seed)
  for slip in slips {
    crew = rng.below(crews.size)
    row = rng.below(rows.size)
    match slip {
      :reuse_bow => crews[crew].bow = crews[rng.below(crews.size)].bow
      :no_time => crews[crew].raw_ms = 0
      :tiny_time(ms) => crews[crew].raw_ms = ms
      :unknown_class => crews[crew].boat_class = "1X"
      :drop_row => _ = rows.remove(row)
      :repeat_row => rows.push(rows[row])
      :add_row(allowance_ms) => rows.push(Handicap { ..rows[row], allowance_ms })
    }
  }

  rng.shuffle(edit rows)
  expected = model_outcome(crews, rows)
  for _ in 0..3 {
    rng.shuffle(edit crews)
    expect outcome(crews, rows) == expected
  }
}

test "every field of three, with each kind of fault in each order, agrees with the model" {
  rows = rows_of([0, 0, 10, 0])
  var choices = List<Crew>()
  for bow in [Int.min_value(), 0, Int.max_value()] {
    for category in ["A", "D", "Z"] {
      for raw_ms in [0, 10, 20] {
        choices.push(Crew { bow, category, boat_class: "1x", raw_ms })
      }
    }
  }

  for a in choices {
    for b in choices {
      for c in choices {
        expect outcome([a, b, c], rows) == model_outcome([a, b, c], rows)
      }
    }
  }
}

test "every table of four rows, with repeats and conflicts in each order, agrees with the model" {
  crews = [crew_of(1, Entry { is_older: true, is_eight: false, gap_ms: 0 })]
  choices = rows_of([0; 4]) + rows_of([10; 4])
  for a in choices {
    for b in choices {
      for c in choices {
        for d in choices {
          expect outcome(crews, [a, b, c, d]) == model_outcome(crews, [a, b, c, d])
        }
      }
    }
  }
}

test "a field far larger than any regatta's is ranked, with ten crews in each tie" {
  // At this size, comparing each crew with every other one runs past a test's limit.
  size = 500_000
  var crews = List.filled_by(size, at => Crew {
    bow: at,
    category: "A",
    boat_class: "1x",
    raw_ms: 1_000_004 - at,
  })

  var rng = random.new(1)
  rng.shuffle(edit crews)

  standings = rank(crews, Table.new(rows_of([0; 4])))
  expect standings.size == size
  for at, standing in standings {
    first_of_tie = at - at % 10
    expect standing.place == first_of_tie + 1
    expect standing.crew.bow == size - 10 - first_of_tie + at % 10
  }
}
