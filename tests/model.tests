// Compares the package, as its users see it, with a slow model that's written from the rules.
import handicap {
  ConflictingHandicaps, ConflictingSpellings, Crew, DuplicateBow, Fault, Handicap, InvalidCrew,
  InvalidLength, InvalidRow, Problem, Row, Scope, Standing, Table, rank,
}
import random

const categories: List<Text> = ["A", "D"]
const boat_classes: List<Text> = ["1x", "8+"]

// The ranges are narrow, so that most fields have ties and exact halves.
type Allowance = Int where -20 <= it <= 20
type Gap = Int where 0 <= it <= 40
type Entry { is_older: Bool, is_eight: Bool, gap_ms: Gap }

fn rows_of(allowances: [Allowance; 4]) -> List<Handicap> {
  List.filled_by(4, at => Handicap {
    category: categories[at / 2],
    boat_class: boat_classes[at % 2],
    allowance_ms: allowances[at],
  })
}

fn crew_of(bow: Int, entry: Entry) -> Crew {
  Crew {
    bow,
    category: categories[Int(entry.is_older)],
    boat_class: boat_classes[Int(entry.is_eight)],
    raw_ms: 240_000 + entry.gap_ms,
  }
}

fn model_allowance(category: Str, boat_class: Str, rows: [Handicap]) -> Int? {
  rows.first_where(row => row.category == category and row.boat_class == boat_class)?.allowance_ms
}

// What an organizer gives, before anything is checked.
type Regatta { rows: List<Row>, length_m: Int? = none, ignores_capitals: Bool = false }

fn regatta_of(handicaps: [Handicap]) -> Regatta {
  Regatta {
    rows: handicaps.map(row => Row {
      scope: :pair(row.category, row.boat_class),
      allowance_ms: row.allowance_ms,
    }),
  }
}

const small_letters = "abcdefghijklmnopqrstuvwxyz"
const capitals = "ABCDEFGHIJKLMNOPQRSTUVWXYZ"

fn model_reading(label: Str) -> List<u8> {
  label.bytes.map(byte => if small_letters.find(byte) is some(at) { capitals[at] } else { byte })
}

fn model_same_label(a: Str, b: Str) -> Bool { model_reading(a) == model_reading(b) }

fn model_same_scope(a: Scope, b: Scope) -> Bool {
  match (a, b) {
    (:pair(w, x), :pair(y, z)) => model_same_label(w, y) and model_same_label(x, z)
    (:category(x), :category(y)) | (:boat_class(x), :boat_class(y)) => model_same_label(x, y)
    else => false
  }
}

// Of several spellings, this gives the one with a capital where they first differ.
fn model_row_ignoring_capitals(scope: Scope, rows: [Row]) -> Row? {
  matching = rows.filter(row => model_same_scope(row.scope, scope))
  matching.min_by(row => "{row.scope}").map(row => copy row)
}

fn model_row(scope: Scope, regatta: Regatta) -> Row? {
  if regatta.ignores_capitals { return model_row_ignoring_capitals(scope, regatta.rows) }
  regatta.rows.first_where(row => row.scope == scope).map(row => copy row)
}

fn model_rows(crew: Crew, regatta: Regatta) -> List<Row> {
  pair: List<Scope> = [:pair(crew.category, crew.boat_class)]
  lists: List<Scope> = [:category(crew.category), :boat_class(crew.boat_class)]
  for wanted in [pair, lists] {
    found = wanted.filter_map(scope => model_row(scope, regatta))
    if found.size == wanted.size { return found }
  }

  []
}

// Returns the exact time in milliseconds, as a numerator and a denominator.
fn model_exact(crew: Crew, regatta: Regatta) -> (i128, i128) {
  rows = model_rows(crew, regatta)
  var over = i128(crew.raw_ms) * 1_000, under = i128(1_000)
  for row in rows {
    over *= row.factor_millionths
    under *= 1_000_000
  }

  for row in rows {
    over -= under * row.allowance_ms
    if row.allowance_ms_per_1000m != 0 {
      meters = regatta.length_m else panic("a row that needs a length is refused without one")
      over -= under * row.allowance_ms_per_1000m * meters / 1_000
    }
  }

  (over, under)
}

fn model_time(crew: Crew, regatta: Regatta) -> Int {
  (over, under) = model_exact(crew, regatta)
  ms = over / under
  Int(if ms % 10 >= 5 { ms / 10 + 1 } else { ms / 10 })
}

// Takes crews that are in bow order, and hands out each place in turn.
fn model_ranking(crews: [Crew], regatta: Regatta) -> List<Standing> {
  times = crews.map(crew => model_time(crew, regatta))
  var standings = List<Standing>()
  for place in 1..=crews.size {
    for at, crew in crews {
      time = times[at]
      if times.count(other => other < time) == place - 1 {
        standings.push(Standing { place, crew, adjusted_hundredths: time })
      }
    }
  }

  standings
}

test "any order of crews and handicaps gives the model's ranking" (
  entries: List<Entry>,
  allowances: [Allowance; 4],
  seed: Int,
) {
  var crews = List.filled_by(entries.size, at => crew_of(at + 1, entries[at]))
  var rows = rows_of(allowances)
  expected = model_ranking(crews, regatta_of(rows))

  var rng = random.new(seed)
  rng.shuffle(edit crews)
  rng.shuffle(edit rows)
  expect rank(crews, Table.new(rows)) == expected
}

type Outcome =
  | ranked(List<Standing>)
  | conflict(ConflictingHandicaps)
  | bad_length(InvalidLength)
  | bad_row(InvalidRow)
  | spellings(ConflictingSpellings)
  | repeat(DuplicateBow)
  | bad(InvalidCrew)

fn outcome(crews: [Crew], rows: [Handicap]) -> Outcome {
  handicaps = Table.new(rows) catch conflict { return :conflict(conflict) }
  race_outcome(crews, handicaps)
}

fn table_of(regatta: Regatta) -> Table {
  handicaps = Table.from_rows(regatta.rows, regatta.length_m)
  if regatta.ignores_capitals { handicaps.ignoring_capitals() } else { handicaps }
}

fn regatta_outcome(crews: [Crew], regatta: Regatta) -> Outcome {
  handicaps = table_of(regatta) catch failure {
    return match failure {
      InvalidLength(bad) => :bad_length(bad)
      InvalidRow(bad) => :bad_row(bad)
      ConflictingSpellings(bad) => :spellings(bad)
    }
  }

  race_outcome(crews, handicaps)
}

fn race_outcome(crews: [Crew], handicaps: Table) -> Outcome {
  standings = rank(crews, handicaps) catch failure {
    return match failure {
      DuplicateBow(repeat) => :repeat(repeat)
      InvalidCrew(bad) => :bad(bad)
    }
  }

  :ranked(standings)
}

fn model_problem(crew: Crew, regatta: Regatta) -> Problem? {
  if crew.raw_ms <= 0 { return :raw_time_not_positive }
  if model_rows(crew, regatta).is_empty() { return :no_handicap }
  if model_exact(crew, regatta).0 <= 0 { :adjusted_time_not_positive } else { none }
}

fn model_fault(row: Row, earlier: [Row], length_m: Int?) -> Fault? {
  if row.factor_millionths is not 100_000..=2_000_000 { return :factor_out_of_range }
  if row.allowance_ms_per_1000m is not -1_000_000..=1_000_000 { return :per_1000m_out_of_range }
  if row.allowance_ms_per_1000m != 0 and length_m is none { return :needs_length }
  if earlier.any(other => other.scope == row.scope and other != row) { :conflict } else { none }
}

// Takes any crews and rows, and looks for each kind of fault in the order that NOTES.md gives.
fn model_outcome(crews: [Crew], rows: [Handicap]) -> Outcome {
  for row in rows {
    if model_allowance(row.category, row.boat_class, rows) != row.allowance_ms {
      return :conflict(ConflictingHandicaps { category: row.category, boat_class: row.boat_class })
    }
  }

  model_regatta_outcome(crews, regatta_of(rows))
}

fn model_regatta_outcome(crews: [Crew], regatta: Regatta) -> Outcome {
  if regatta.length_m is some(length_m) and length_m is not 1..=1_000_000 {
    return :bad_length(InvalidLength { length_m })
  }

  for at, row in regatta.rows {
    if model_fault(row, regatta.rows[..at], regatta.length_m) is some(fault) {
      return :bad_row(InvalidRow { scope: row.scope, fault })
    }
  }

  if regatta.ignores_capitals {
    for at, row in regatta.rows {
      earlier = model_row_ignoring_capitals(row.scope, regatta.rows[..at]) else continue
      if earlier != Row { ..row, scope: earlier.scope } {
        return :spellings(ConflictingSpellings { scope: earlier.scope, other: row.scope })
      }
    }
  }

  bows = crews.map(crew => crew.bow)
  if bows.filter(bow => bows.count(other => other == bow) > 1).min() is some(bow) {
    return :repeat(DuplicateBow { bow })
  }

  invalid = crews.filter_map(crew => model_problem(crew, regatta)
    .map(problem => InvalidCrew { bow: crew.bow, problem }))

  if invalid.min_by(each => each.bow) is some(lowest) { return :bad(lowest) }
  :ranked(model_ranking(crews.sorted_by(crew => crew.bow), regatta))
}

// Each of these spoils a crew or a row that's picked at random. There are only a few at a time, or
// the first kind of refusal would hide the others.
type Slip =
  | reuse_bow
  | no_time
  | tiny_time(Allowance)
  | unknown_class
  | drop_row
  | repeat_row
  | add_row(Allowance)

type Slips = List<Slip> where it.size <= 4

test "a race with slips in its data gets the model's ranking or refusal, in any order of crews" (
  first: Entry,
  others: List<Entry>,
  allowances: [Allowance; 4],
  slips: Slips,
  seed: Int,
) {
  entries = [first] + others
  var crews = List.filled_by(entries.size, at => crew_of(at - 3, entries[at]))
  var rows = rows_of(allowances)
  var rng = random.new(seed)
  for slip in slips {
    crew = rng.below(crews.size)
    row = rng.below(rows.size)
    match slip {
      :reuse_bow => crews[crew].bow = crews[rng.below(crews.size)].bow
      :no_time => crews[crew].raw_ms = 0
      :tiny_time(ms) => crews[crew].raw_ms = ms
      :unknown_class => crews[crew].boat_class = "1X"
      :drop_row => _ = rows.remove(row)
      :repeat_row => rows.push(rows[row])
      :add_row(allowance_ms) => rows.push(Handicap { ..rows[row], allowance_ms })
    }
  }

  rng.shuffle(edit rows)
  expected = model_outcome(crews, rows)
  for _ in 0..3 {
    rng.shuffle(edit crews)
    expect outcome(crews, rows) == expected
  }
}

test "every field of three, with each kind of fault in each order, agrees with the model" {
  rows = rows_of([0, 0, 10, 0])
  var choices = List<Crew>()
  for bow in [Int.min_value(), 0, Int.max_value()] {
    for category in ["A", "D", "Z"] {
      for raw_ms in [0, 10, 20] {
        choices.push(Crew { bow, category, boat_class: "1x", raw_ms })
      }
    }
  }

  for a in choices {
    for b in choices {
      for c in choices {
        expect outcome([a, b, c], rows) == model_outcome([a, b, c], rows)
      }
    }
  }
}

test "every table of four rows, with repeats and conflicts in each order, agrees with the model" {
  crews = [crew_of(1, Entry { is_older: true, is_eight: false, gap_ms: 0 })]
  choices = rows_of([0; 4]) + rows_of([10; 4])
  for a in choices {
    for b in choices {
      for c in choices {
        for d in choices {
          expect outcome(crews, [a, b, c, d]) == model_outcome(crews, [a, b, c, d])
        }
      }
    }
  }
}

type Factor = Int where 100_000 <= it <= 2_000_000
type Per1000m = Int where -1_000_000 <= it <= 1_000_000
type Length = Int where 1 <= it <= 1_000_000
type Parts { factor: Factor, ms_per_1000m: Per1000m, fixed_ms: Int }

// The labels are the same in both lists, so that a category can be mistaken for a class.
const scopes: List<Scope> = [
  :category(""),
  :category("D"),
  :boat_class(""),
  :boat_class("D"),
  :pair("", "D"),
]

fn row_with(scope: Scope, parts: Parts) -> Row {
  Row {
    scope,
    factor_millionths: parts.factor,
    allowance_ms_per_1000m: parts.ms_per_1000m,
    allowance_ms: parts.fixed_ms,
  }
}

fn every_pair(raw_ms: Int) -> List<Crew> {
  labels: List<Text> = ["", "D"]
  List.filled_by(4, bow => Crew {
    bow,
    category: labels[bow / 2],
    boat_class: labels[bow % 2],
    raw_ms,
  })
}

test "any parts, length and raw time give the model's time or refusal" (
  parts: [Parts; 5],
  length_m: Length,
  raw_ms: Int,
) {
  regatta = Regatta { rows: List.filled_by(5, at => row_with(scopes[at], parts[at])), length_m }
  for crew in every_pair(raw_ms) {
    expect regatta_outcome([crew], regatta) == model_regatta_outcome([crew], regatta)
  }
}

test "a close race with published handicaps gets the model's ranking, in any order" (seed: Int) {
  // These are near enough for crews of different pairs to tie, or to be a fraction of a ms apart.
  var rng = random.new(seed)
  var regatta = Regatta { rows: [], length_m: 1 + rng.below(6_000) }
  for scope in scopes {
    parts = Parts {
      factor: 999_990 + rng.below(21),
      ms_per_1000m: rng.below(7) - 3,
      fixed_ms: rng.below(21) - 10,
    }

    regatta.rows.push(row_with(scope, parts))
  }

  var crews =
    List.filled_by(40, bow => Crew { ..every_pair(1_200_000 + rng.below(40))[bow % 4], bow })
  expected = model_ranking(crews, regatta)
  rng.shuffle(edit crews)
  rng.shuffle(edit regatta.rows)
  expect regatta_outcome(crews, regatta) == :ranked(expected)
}

test "every table of three rows, of each scope and with each fault, agrees with the model" {
  var choices = List<Row>()
  for scope in scopes[1..] {
    for factor_millionths in [99_999, 923_500, 1_000_000] {
      for allowance_ms_per_1000m in [0, 13_250, 1_000_001] {
        choices.push(Row { scope, factor_millionths, allowance_ms_per_1000m })
      }
    }
  }

  length_m: Int? = each(none, 0, 4_702)
  for a in choices {
    for b in choices {
      for c in choices {
        regatta = Regatta { rows: [a, b, c], length_m }
        for crew in every_pair(1_262_307) {
          expect regatta_outcome([crew], regatta) == model_regatta_outcome([crew], regatta)
        }
      }
    }
  }
}

test "every table of three rows, in each spelling, agrees with the model" {
  labels: List<Text> = ["D", "d"]
  var spelled = List<Scope>(), crews = List<Crew>()
  for category in labels {
    spelled.extend([:category(category), :boat_class(category)])
    for boat_class in labels {
      spelled.push(:pair(category, boat_class))
      crews.push(Crew { bow: crews.size, category, boat_class, raw_ms: 240_000 })
    }
  }

  choices = spelled.flat_map(scope => [0, 10].map(allowance_ms => Row { scope, allowance_ms }))
  ignores_capitals = each(false, true)
  for a in choices {
    for b in choices {
      for c in choices {
        regatta = Regatta { rows: [a, b, c], ignores_capitals }
        expect regatta_outcome(crews, regatta) == model_regatta_outcome(crews, regatta)

        handicaps = table_of(regatta) catch _ { continue }  // The refusal was compared above.
        for crew in crews {
          expect handicaps.rows_for(crew.category, crew.boat_class) == model_rows(crew, regatta)
        }
      }
    }
  }
}

test "any two characters match in a label just when the model says that they do" {
  // Unicode's own rules would also pair each of the last five with another of these.
  labels = List.filled_by(128, code => "4{Char(u8(code))}") + ["4É", "4é", "4ı", "4ſ", "4\u{212A}"]
  for spelled in labels {
    regatta = Regatta { rows: [Row { scope: :pair(spelled, spelled) }], ignores_capitals: true }
    handicaps = table_of(regatta)
    for entered in labels {
      is_match = model_same_label(entered, spelled)
      expect (handicaps.allowance_ms(entered, spelled) is not none) == is_match
      expect (handicaps.allowance_ms(spelled, entered) is not none) == is_match
    }
  }
}

fn respelled(label: Str, edit rng: random.Rng) -> Text {
  var text = ""
  for letter in label.chars {
    text.add(if rng.below(2) == 0 { "{letter}".upper_ascii() } else { "{letter}".lower_ascii() })
  }

  text
}

test "a race that's entered in any capitals gets the times and places of the exact one" (
  entries: List<Entry>,
  allowances: [Allowance; 4],
  seed: Int,
) {
  var rng = random.new(seed)
  crews = List.filled_by(entries.size, at => crew_of(at, entries[at]))
  retyped = crews.map(crew => Crew {
    ..crew,
    category: respelled(crew.category, edit rng),
    boat_class: respelled(crew.boat_class, edit rng),
  })

  rows = rows_of(allowances)
  expect rank(retyped, Table.new(rows).ignoring_capitals())
    == model_ranking(crews, regatta_of(rows))
      .map(standing => Standing { ..standing, crew: retyped[standing.crew.bow] })
}

test "a table far larger than any regatta's ignores capitals, and each crew gets its own row" {
  // At this size, comparing each row with every other row or crew runs past a test's limit.
  size = 200_000
  rows = List.filled_by(size, at => Row { scope: :pair("d{at}", "4X"), allowance_ms: 10 * at })
  crews = List.filled_by(size, at => Crew {
    bow: at,
    category: "D{at}",
    boat_class: "4x",
    raw_ms: 10 * size,
  })

  standings = rank(crews, Table.from_rows(rows).ignoring_capitals())
  expect standings.size == size
  for at, standing in standings {
    expect standing.crew.bow == size - 1 - at and standing.adjusted_hundredths == at + 1
  }
}

test "a table far larger than any regatta's is built, and each crew gets its own two rows" {
  // At this size, comparing each row with every earlier one runs past a test's limit.
  size = 200_000
  rows = List.filled_by(size, at => Row { scope: :category("{at}"), allowance_ms: 20 * at })
    + List.filled_by(size, at => Row {
      scope: :boat_class("{at}"),
      allowance_ms_per_1000m: -5 * at,
    })

  crews = List.filled_by(size, at => Crew {
    bow: at,
    category: "{at}",
    boat_class: "{at}",
    raw_ms: 10 * size,
  })

  standings = rank(crews, Table.from_rows(rows, 2_000))
  expect standings.size == size
  for at, standing in standings {
    expect standing.crew.bow == size - 1 - at and standing.adjusted_hundredths == at + 1
  }
}

test "a field far larger than any regatta's is ranked, with ten crews in each tie" {
  // At this size, comparing each crew with every other one runs past a test's limit.
  size = 500_000
  var crews = List.filled_by(size, at => Crew {
    bow: at,
    category: "A",
    boat_class: "1x",
    raw_ms: 1_000_004 - at,
  })

  var rng = random.new(1)
  rng.shuffle(edit crews)

  standings = rank(crews, Table.new(rows_of([0; 4])))
  expect standings.size == size
  for at, standing in standings {
    first_of_tie = at - at % 10
    expect standing.place == first_of_tie + 1
    expect standing.crew.bow == size - 10 - first_of_tie + at % 10
  }
}
