// Uses the package as a program did when a handicap was only a fixed allowance. This stops building
// if one of those records gains a field, or one of those calls gains a way to fail.
import handicap { Crew, DuplicateBow, Handicap, InvalidCrew, Table, adjusted_hundredths, rank }

fn describe(rows: [Handicap], crew: Crew) -> Text {
  handicaps = Table.new(rows) catch conflict { return "{conflict.category} {conflict.boat_class}" }

  hundredths = adjusted_hundredths(crew, handicaps) catch invalid {
    return match invalid.problem {
      :raw_time_not_positive => "no time"
      :no_handicap => "no handicap"
      :adjusted_time_not_positive => "no time left"
    }
  }

  standings = rank([crew], handicaps) catch failure {
    return match failure {
      DuplicateBow(repeat) => "{repeat}"
      InvalidCrew(invalid) => "{invalid}"
    }
  }

  "{standings[0].place}: {hundredths}"
}

test "a program that knows only fixed allowances builds, and handles every failure" {
  row = Handicap { category: "D", boat_class: "1x", allowance_ms: 13_200 }
  Handicap { category, boat_class, allowance_ms } = row
  crew = Crew { bow: 2, category, boat_class, raw_ms: 230_000 + allowance_ms }

  expect describe([row], crew) == "1: 23000"
  expect describe([], crew) == "no handicap"
  expect describe([row, Handicap { ..row, allowance_ms: 0 }], crew) == "D 1x"
}
