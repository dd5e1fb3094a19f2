// Works out one crew's adjusted time.

part of handicap

// Why a crew can't be given a result. Each of these would otherwise put it in a place that it
// didn't earn, as when a timing system reports 0 for a crew that didn't finish.
pub type Problem = raw_time_not_positive | no_handicap | adjusted_time_not_positive

pub data InvalidCrew { bow: Int, problem: Problem }

InvalidCrew is Shown {
  fn text(self) -> Text {
    match @problem {
      :raw_time_not_positive => "bow {@bow} has a raw time of zero or less"
      :no_handicap => "bow {@bow} has a category and class that aren't in the handicap table"
      :adjusted_time_not_positive => "bow {@bow} has a handicap that takes away all of its time"
    }
  }
}

// A time is worked out in trillionths of a millisecond, where two factors leave no remainder.
const units_per_ms = million * million

// Returns the crew's raw time multiplied by each factor that applies, less each allowance that
// applies. That's rounded once, to hundredths of a second, with halves going up.
pub fn adjusted_hundredths(crew: Crew, handicaps: Table) -> Int fails InvalidCrew {
  claim succeeds == can_be_adjusted(crew, handicaps)
  claim if succeeds { is_adjusted_time(result, crew, handicaps) }
  claim if fails invalid { is_refusal_of(invalid, crew, handicaps) }

  bow = crew.bow
  if crew.raw_ms <= 0 { fail InvalidCrew { bow, problem: :raw_time_not_positive } }
  (a, b) = match handicaps.choose_rows(crew.category, crew.boat_class, (_, parts) => parts) {
    some(:own(own)) => (own, Parts {})  // Parts that are left out do nothing.
    some(:lists(for_category, for_class)) => (for_category, for_class)
    none => fail InvalidCrew { bow, problem: :no_handicap }
  }

  // This takes up to 106 bits, but the hundredths always fit in an Int.
  var exact =
    i128(crew.raw_ms) * a.factor * b.factor - (i128(a.fixed_ms) + b.fixed_ms) * units_per_ms
  if handicaps.length is some(meters) {
    exact -= i128(a.ms_per_1000m + b.ms_per_1000m) * meters * (units_per_ms / 1_000)
  }

  if exact <= 0 {
    fail InvalidCrew { bow, problem: :adjusted_time_not_positive }
  }

  Int((exact + 5 * units_per_ms) / (10 * units_per_ms))
}

// The crew's time before rounding, in trillionths of a millisecond, or none if it has no handicap.
pub spec fn exact_time(crew: Crew, handicaps: Table) -> Int? {
  meters = handicaps.length_m() else 0
  match handicaps.rows_that_apply(crew.category, crew.boat_class) {
    [own] => crew.raw_ms * own.factor_millionths * 1_000_000 - exact_allowance(own, meters)
    [a, b] => crew.raw_ms * a.factor_millionths * b.factor_millionths
      - exact_allowance(a, meters)
      - exact_allowance(b, meters)
    else => none
  }
}

pub spec fn exact_allowance(row: Row, meters: Int) -> Int {
  row.allowance_ms * 1_000_000_000_000 + row.allowance_ms_per_1000m * meters * 1_000_000_000
}

pub spec fn can_be_adjusted(crew: Crew, handicaps: Table) -> Bool {
  crew.raw_ms > 0 and exact_time(crew, handicaps) is some(exact) and exact > 0
}

// The refusal names this crew, and the first of the problems that it has.
pub spec fn is_refusal_of(invalid: InvalidCrew, crew: Crew, handicaps: Table) -> Bool {
  time = exact_time(crew, handicaps)
  invalid.bow == crew.bow and match invalid.problem {
    :raw_time_not_positive => crew.raw_ms <= 0
    :no_handicap => crew.raw_ms > 0 and time is none
    :adjusted_time_not_positive => crew.raw_ms > 0 and time is some(exact) and exact <= 0
  }
}

// The exact time is at most 5 ms below the rounded one, and less than 5 ms above it.
pub spec fn is_adjusted_time(hundredths: Int, crew: Crew, handicaps: Table) -> Bool {
  exact = exact_time(crew, handicaps) else return false
  (10 * hundredths - 5) * 1_000_000_000_000 <= exact < (10 * hundredths + 5) * 1_000_000_000_000
}
