// Compares the package, as its users see it, with a slow model that's written from the rules.
import handicap { Crew, Handicap, Standing, Table, rank }
import random

const categories: List<Text> = ["A", "D"]
const boat_classes: List<Text> = ["1x", "8+"]

// The ranges are narrow, so that most fields have ties and exact halves.
type Allowance = Int where -20 <= it <= 20
type Gap = Int where 0 <= it <= 40
type Entry { is_older: Bool, is_eight: Bool, gap_ms: Gap }

fn rows_of(allowances: [Allowance; 4]) -> List<Handicap> {
  List.filled_by(4, at => Handicap {
    category: categories[at / 2],
    boat_class: boat_classes[at % 2],
    allowance_ms: allowances[at],
  })
}

fn crew_of(bow: Int, entry: Entry) -> Crew {
  Crew {
    bow,
    category: categories[Int(entry.is_older)],
    boat_class: boat_classes[Int(entry.is_eight)],
    raw_ms: 240_000 + entry.gap_ms,
  }
}

fn model_time(crew: Crew, rows: [Handicap]) -> Int {
  row = rows.first_where(
    each => each.category == crew.category and each.boat_class == crew.boat_class
  ) else panic("the rows cover every category and class")
  ms = crew.raw_ms - row.allowance_ms
  if ms % 10 >= 5 { ms / 10 + 1 } else { ms / 10 }
}

// Takes crews that are in bow order, and hands out each place in turn.
fn model_ranking(crews: [Crew], rows: [Handicap]) -> List<Standing> {
  var standings = List<Standing>()
  for place in 1..=crews.size {
    for crew in crews {
      time = model_time(crew, rows)
      if crews.count(other => model_time(other, rows) < time) == place - 1 {
        standings.push(Standing { place, crew, adjusted_hundredths: time })
      }
    }
  }

  standings
}

test "any order of crews and handicaps gives the model's ranking" (
  entries: List<Entry>,
  allowances: [Allowance; 4],
  seed: Int,
) {
  var crews = List.filled_by(entries.size, at => crew_of(at + 1, entries[at]))
  var rows = rows_of(allowances)
  expected = model_ranking(crews, rows)

  var rng = random.new(seed)
  rng.shuffle(edit crews)
  rng.shuffle(edit rows)
  expect rank(crews, Table.new(rows)) == expected
}

test "a field far larger than any regatta's is ranked, with ten crews in each tie" {
  size = 50_000
  var crews = List.filled_by(size, at => Crew {
    bow: at,
    category: "A",
    boat_class: "1x",
    raw_ms: 240_004 - at,
  })

  var rng = random.new(1)
  rng.shuffle(edit crews)

  standings = rank(crews, Table.new(rows_of([0; 4])))
  expect standings.size == size
  for at, standing in standings {
    first_of_tie = at - at % 10
    expect standing.place == first_of_tie + 1
    expect standing.crew.bow == size - 10 - first_of_tie + at % 10
  }
}
