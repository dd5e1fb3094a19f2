// A slow model that's written from the rules. It uses the package's types, but calls none of its
// functions and has its own numbers. against_model.tests compares the two.
import handicap {
  ConflictingHandicaps, ConflictingSpellings, Crew, DuplicateBow, Fault, Handicap, InvalidCrew,
  InvalidLength, InvalidRow, Problem, Row, Scope, Standing,
}

// What an organizer gives, before anything is checked.
pub data Regatta { rows: List<Row>, length_m: Int? = none, ignores_capitals: Bool = false }

pub fn regatta_of(handicaps: [Handicap]) -> Regatta {
  Regatta {
    rows: handicaps.map(row => Row {
      scope: :pair(row.category, row.boat_class),
      allowance_ms: row.allowance_ms,
    }),
  }
}

// ---- Labels ----

const small_letters = "abcdefghijklmnopqrstuvwxyz"
const capitals = "ABCDEFGHIJKLMNOPQRSTUVWXYZ"

fn reading(label: Str) -> List<u8> {
  label.bytes.map(byte => if small_letters.find(byte) is some(at) { capitals[at] } else { byte })
}

pub fn same_label(a: Str, b: Str) -> Bool { reading(a) == reading(b) }

fn same_scope(a: Scope, b: Scope) -> Bool {
  match (a, b) {
    (:pair(w, x), :pair(y, z)) => same_label(w, y) and same_label(x, z)
    (:category(x), :category(y)) | (:boat_class(x), :boat_class(y)) => same_label(x, y)
    else => false
  }
}

// ---- The rows that apply ----

// Of several spellings, this gives the one with a capital where they first differ.
fn row_ignoring_capitals(scope: Scope, rows: [Row]) -> Row? {
  matching = rows.filter(row => same_scope(row.scope, scope))
  matching.min_by(row => "{row.scope}").map(row => copy row)
}

fn row_for(scope: Scope, regatta: Regatta) -> Row? {
  if regatta.ignores_capitals { return row_ignoring_capitals(scope, regatta.rows) }
  regatta.rows.first_where(row => row.scope == scope).map(row => copy row)
}

pub fn rows_for(crew: Crew, regatta: Regatta) -> List<Row> {
  pair: List<Scope> = [:pair(crew.category, crew.boat_class)]
  lists: List<Scope> = [:category(crew.category), :boat_class(crew.boat_class)]
  for wanted in [pair, lists] {
    found = wanted.filter_map(scope => row_for(scope, regatta))
    if found.size == wanted.size { return found }
  }

  []
}

// ---- Times and places ----

// Returns the exact time in milliseconds, as a numerator and a denominator.
fn exact_time(crew: Crew, regatta: Regatta) -> (i128, i128) {
  rows = rows_for(crew, regatta)
  var over = i128(crew.raw_ms) * 1_000, under = i128(1_000)
  for row in rows {
    over *= row.factor_millionths
    under *= 1_000_000
  }

  for row in rows {
    over -= under * row.allowance_ms
    if row.allowance_ms_per_1000m != 0 {
      meters = regatta.length_m else panic("a row that needs a length is refused without one")
      over -= under * row.allowance_ms_per_1000m * meters / 1_000
    }
  }

  (over, under)
}

fn rounded_time(crew: Crew, regatta: Regatta) -> Int {
  (over, under) = exact_time(crew, regatta)
  ms = over / under
  Int(if ms % 10 >= 5 { ms / 10 + 1 } else { ms / 10 })
}

// Takes crews that are in bow order, and hands out each place in turn.
pub fn ranking(crews: [Crew], regatta: Regatta) -> List<Standing> {
  times = crews.map(crew => rounded_time(crew, regatta))
  var standings = List<Standing>()
  for place in 1..=crews.size {
    for at, crew in crews {
      time = times[at]
      if times.count(other => other < time) == place - 1 {
        standings.push(Standing { place, crew, adjusted_hundredths: time })
      }
    }
  }

  standings
}

// ---- Outcomes ----

// What comes of building a table and ranking a race with it.
pub type Outcome =
  | ranked(List<Standing>)
  | conflict(ConflictingHandicaps)
  | bad_length(InvalidLength)
  | bad_row(InvalidRow)
  | spellings(ConflictingSpellings)
  | repeat(DuplicateBow)
  | bad(InvalidCrew)

fn problem_of(crew: Crew, regatta: Regatta) -> Problem? {
  if crew.raw_ms <= 0 { return :raw_time_not_positive }
  if rows_for(crew, regatta).is_empty() { return :no_handicap }
  if exact_time(crew, regatta).0 <= 0 { :adjusted_time_not_positive } else { none }
}

fn fault_of(row: Row, earlier: [Row], length_m: Int?) -> Fault? {
  if row.factor_millionths is not 100_000..=2_000_000 { return :factor_out_of_range }
  if row.allowance_ms_per_1000m is not -1_000_000..=1_000_000 { return :per_1000m_out_of_range }
  if row.allowance_ms_per_1000m != 0 and length_m is none { return :needs_length }
  if earlier.any(other => other.scope == row.scope and other != row) { :conflict } else { none }
}

fn first_allowance(category: Str, boat_class: Str, rows: [Handicap]) -> Int? {
  rows.first_where(row => row.category == category and row.boat_class == boat_class)?.allowance_ms
}

// The outcome with a table of fixed allowances.
pub fn fixed_outcome(crews: [Crew], rows: [Handicap]) -> Outcome {
  for row in rows {
    if first_allowance(row.category, row.boat_class, rows) != row.allowance_ms {
      return :conflict(ConflictingHandicaps { category: row.category, boat_class: row.boat_class })
    }
  }

  published_outcome(crews, regatta_of(rows))
}

// The outcome with a table of published rows. It takes any crews and rows, and looks for each kind
// of fault in the order that README.md gives.
pub fn published_outcome(crews: [Crew], regatta: Regatta) -> Outcome {
  if regatta.length_m is some(length_m) and length_m is not 1..=1_000_000 {
    return :bad_length(InvalidLength { length_m })
  }

  for at, row in regatta.rows {
    if fault_of(row, regatta.rows[..at], regatta.length_m) is some(fault) {
      return :bad_row(InvalidRow { scope: row.scope, fault })
    }
  }

  if regatta.ignores_capitals {
    for at, row in regatta.rows {
      earlier = row_ignoring_capitals(row.scope, regatta.rows[..at]) else continue
      if earlier != Row { ..row, scope: earlier.scope } {
        return :spellings(ConflictingSpellings { scope: earlier.scope, other: row.scope })
      }
    }
  }

  bows = crews.map(crew => crew.bow)
  if bows.filter(bow => bows.count(other => other == bow) > 1).min() is some(bow) {
    return :repeat(DuplicateBow { bow })
  }

  invalid = crews.filter_map(crew => problem_of(crew, regatta)
    .map(problem => InvalidCrew { bow: crew.bow, problem }))

  if invalid.min_by(each => each.bow) is some(lowest) { return :bad(lowest) }
  :ranked(ranking(crews.sorted_by(crew => crew.bow), regatta))
}
