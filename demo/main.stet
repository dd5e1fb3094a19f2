// Prints the results of a small masters race. The handicaps are made up.
import handicap { Crew, Handicap, Table }

fn main() {
  handicaps = Table.new([
    Handicap { category: "A", boat_class: "1x", allowance_ms: 0 },
    Handicap { category: "D", boat_class: "1x", allowance_ms: 13_200 },
    Handicap { category: "D", boat_class: "2x", allowance_ms: -4_500 },
  ])

  crews = [
    Crew { bow: 4, category: "A", boat_class: "1x", raw_ms: 229_995 },
    Crew { bow: 1, category: "A", boat_class: "1x", raw_ms: 231_046 },
    Crew { bow: 2, category: "D", boat_class: "1x", raw_ms: 243_204 },
    Crew { bow: 3, category: "D", boat_class: "2x", raw_ms: 221_310 },
  ]

  for standing in handicap.rank(crews, handicaps) {
    crew = standing.crew
    time = clock_time(standing.adjusted_hundredths)
    Console.print("{standing.place}  bow {crew.bow}  {crew.category} {crew.boat_class}  {time}")
  }
}

fn clock_time(hundredths: Int) -> Text {
  seconds = hundredths / 100
  "{seconds / 60}:{(seconds % 60).zero_pad(2)}.{(hundredths % 100).zero_pad(2)}"
}
