# handicap
Masters regattas race crews of mixed ages and boat classes together, and then rank them on handicapped times. This Stet package does that for a results program. You give it the regatta's handicap table and each crew's raw finishing time, and it returns the adjusted times and the places.

It uses whole numbers only, and reads nothing but its arguments, so results that are recomputed later match the ones published on the day.

## Ranking a race
Add the package to your project, where DIR is this folder:

    stet add DIR regatta/handicap

Then build a table of handicaps, and pass it to `rank` with the crews. Each crew has a bow number, an age category, a boat class and a raw time in milliseconds:

```stet
import regatta/handicap { Crew, Handicap, Table }

fn main() {
  handicaps = Table.new([
    Handicap { category: "A", boat_class: "1x", allowance_ms: 0 },
    Handicap { category: "D", boat_class: "1x", allowance_ms: 13_200 },
  ])

  crews = [
    Crew { bow: 4, category: "A", boat_class: "1x", raw_ms: 229_995 },
    Crew { bow: 1, category: "A", boat_class: "1x", raw_ms: 231_046 },
    Crew { bow: 2, category: "D", boat_class: "1x", raw_ms: 243_204 },
  ]

  for standing in handicap.rank(crews, handicaps) {
    Console.print("{standing.place}: bow {standing.crew.bow}, {standing.adjusted_hundredths}")
  }
}
```

That prints each place, bow number and adjusted time, in hundredths of a second:

    1: bow 2, 23000
    1: bow 4, 23000
    3: bow 1, 23105

Bows 2 and 4 both round to 230.00 seconds, so they share first place and are listed by bow number. demo/main.stet is a longer example, which prints times as 3:50.00.

Each `Handicap` is a fixed allowance in milliseconds for one pair of age category and boat class. It's taken off the raw time, and a negative one adds time. Categories and classes are your own labels, and are compared exactly, so "D" isn't "d", unless you [ask to ignore capitals](#ignoring-capitals).

Leave out crews that didn't finish. **Vetting times is your job:** there's no shortest believable time, so a timing glitch of 1 ms can win a race.

## Percentages, and seconds per 1000 m
`Table.from_rows` takes handicaps as regattas publish them. Here there's one list for ages and another for boat classes, on a course of 5,000 m:

```stet
import regatta/handicap { Crew, Row, Table }

fn main() {
  ages: List<Row> = [
    Row { scope: :category("A") },
    Row { scope: :category("D"), allowance_ms_per_1000m: 13_250 },
  ]

  classes: List<Row> = [
    Row { scope: :boat_class("1x") },
    Row { scope: :boat_class("4x"), factor_millionths: 1_187_300 },
  ]

  handicaps = Table.from_rows(ages + classes, length_m: 5_000)
  crews = [
    Crew { bow: 1, category: "A", boat_class: "1x", raw_ms: 1_200_004 },
    Crew { bow: 2, category: "D", boat_class: "4x", raw_ms: 1_050_000 },
  ]

  for standing in handicap.rank(crews, handicaps) {
    crew = standing.crew
    scopes = handicaps.rows_for(crew.category, crew.boat_class).map(row => "{row.scope}")
    Console.print("bow {crew.bow}, {standing.adjusted_hundredths}, by {scopes.join(" and ")}")
  }
}
```

That prints each adjusted time, and the rows that gave it:

    bow 2, 118042, by category D and class 4x
    bow 1, 120000, by category A and class 1x

A row has three parts, and any may be left out:

| Part | What it is | Range | If it's left out |
|-|-|-|-|
| `factor_millionths` | A factor, so 923,500 means 92.35% of the raw time | 100,000 to 2,000,000 | 1,000,000 |
| `allowance_ms_per_1000m` | An allowance that's scaled exactly to the course | -1,000,000 to 1,000,000 | 0 |
| `allowance_ms` | A fixed allowance | Any Int | 0 |

The course's length is from 1 to 1,000,000 whole meters. It may be left out if every allowance per 1000 m is 0.

A row's scope is `:pair(category, boat_class)`, `:category(category)` or `:boat_class(boat_class)`, and a table may mix them. If a crew's pair has a row, only that row applies. Otherwise its category's row and its class's row both apply, and it has no handicap if either is missing. A category and a class with the same label are unrelated, and the empty label is an ordinary one.

The adjusted time is the raw time multiplied by each factor that applies, less each allowance that applies, so factors never scale allowances. Bow 2 gets 1,050,000 × 1.1873 - 13,250 × 5 = 1,180,415 ms. That's rounded once, to hundredths, with halves going up.

## Ignoring capitals
If clubs write d for D, or 4X for 4x, ask a table of either kind for one that ignores capitals:

```stet
import regatta/handicap { Crew, Handicap, Table }

fn main() {
  exact = Table.new([Handicap { category: "D", boat_class: "4x", allowance_ms: 10_000 }])
  handicaps = exact.ignoring_capitals()

  crews = [Crew { bow: 1, category: "d", boat_class: "4X", raw_ms: 1_094_424 }]
  for standing in handicap.rank(crews, handicaps) {
    crew = standing.crew
    scope = handicaps.rows_for(crew.category, crew.boat_class)[0].scope
    Console.print("{crew.category} {crew.boat_class}, {standing.adjusted_hundredths}, by {scope}")
  }
}
```

That prints the crew's labels as they were entered, and the row's as the organizer spelled them:

    d 4X, 108442, by category D, class 4x

The new table has the same handicaps and length, and can be used wherever a table can. It reads a to z as A to Z, in categories and classes and in all three kinds of row. Spaces, punctuation and other letters, such as é and É, must still match exactly. The original table still compares labels exactly, and asking the new one again changes nothing.

**Asking can fail.** Two rows whose labels differ only in capitals, such as categories D and d, would be for the same crews. If they differ in any part, the call fails with `ConflictingSpellings`, which names both, even if no crew uses them. If they agree, they count as one row, and the spelling with a capital where they first differ is read back.

## The calls
| Call | What it returns | It fails with |
|-|-|-|
| `Table.new(rows)` | A table of fixed allowances, with no length | `ConflictingHandicaps`, if two rows give one category and class different allowances |
| `Table.from_rows(rows, length_m)` | A table of published rows | `InvalidLength`, if the length is out of range, or else `InvalidRow`, if a row has a fault |
| `handicaps.ignoring_capitals()` | A table with the same handicaps and length, which ignores capitals | `ConflictingSpellings`, if two rows differ only in capitals and have different handicaps |
| `handicaps.length_m()` | The course's length, or none | |
| `handicaps.rows_for(category, boat_class)` | The rows that apply: the pair's own, or the category's and then the class's, or an empty list if there's no handicap | |
| `handicaps.allowance_ms(category, boat_class)` | The fixed allowance, if the pair has its own row with a factor of 1,000,000 and 0 per 1000 m, and otherwise none | |
| `adjusted_hundredths(crew, handicaps)` | One crew's adjusted time | `InvalidCrew`, if the crew has no handicap, or its raw time or its unrounded adjusted time is zero or less |
| `rank(crews, handicaps)` | A `Standing` for each crew, fastest first | `DuplicateBow`, if two crews have one bow number, or `InvalidCrew` as above |

One bad crew stops the whole ranking, and the failure gives its bow number.

`InvalidRow` gives the scope of the first faulty row, even if no crew uses it, and the first of these faults that it has:
1. `:factor_out_of_range`
2. `:per_1000m_out_of_range`
3. `:needs_length`, if its allowance per 1000 m isn't 0 and no length was given
4. `:conflict`, if an earlier row with the same scope differs in any part

## Limits
- **A mistyped label gives no warning.** A pair's row with a mistyped label, such as "4x " with a space, matches nobody, so the crew is timed by its category's row and its class's. Read back with `rows_for` to see which rows applied.
- **Labels are compared as they're stored.** If an accent is stored as a separate mark, the letter under it is one of a to z, so its capitals can be ignored. It never matches the same accented letter stored as one character.
- **Older programs build and answer as before.** But one that was written for fixed allowances alone can no longer prove that, with any table, a timed crew has a fixed allowance.
- **`Row` can't be saved as JSON directly.** A program that saves its table that way needs a row type of its own.

## What's proved
These rules hold for every input. proved.stet has their claims under the same four headings, and says which are claimed on the calls themselves. `stet prove` refuses any of those claims that's only tested.

### Times
- An adjusted time is the raw time multiplied by each factor that applies, less each allowance that applies. The exact result is rounded once, to hundredths, with halves going up.
- If a crew's pair has a row, only that row applies. Otherwise the crew needs both its category's row and its class's, and is never timed on just one.
- A table gives back the length that it was given, and the rows that apply. `allowance_ms` gives an allowance just when the pair has its own row, and that allowance is the whole handicap.

### Places
- With any table, in one category and class, a crew with a faster raw time never gets a slower adjusted time, or a worse place.
- Across categories and classes, a crew that's ahead on handicap before rounding never gets a worse place, and one that's ahead by 10 ms or more gets a better one.
- Crews are listed by rounded time and then by bow number, and share a place exactly when their rounded times are equal. A place is one more than the number of faster crews, as in 1, 2, 2, 4.
- Every crew appears exactly once in the ranking, and nobody else does.
- Reordering the crews or the table's rows doesn't change the ranking, the failure that `rank` gives, or whether the table is refused.

### Capitals
- A table from `Table.new` or `Table.from_rows` compares labels exactly.
- A table that ignores capitals reads a to z as A to Z, and overlooks nothing else. Its rows have the original's numbers, and it has the same length. Asking it to ignore capitals again changes nothing.
- With such a table, changing the capitals in crews' labels never changes an adjusted time, a place, or whether the race is refused.
- Such a table reads a row back as the organizer spelled it. If there are several spellings, the rows' order doesn't decide which is read back.

### Refusals
- Each call fails in just the cases listed under [The calls](#the-calls), so a valid race is never refused.
- A refusal names a real fault:
  - `rank` names the lowest repeated bow number, or else the invalid crew with the lowest bow number and a problem that it has.
  - `Table.new` names the category and class of the first row that contradicts an earlier one.
  - `Table.from_rows` names a bad length, or else the first faulty row and its first fault.
  - `ignoring_capitals` names two rows that conflict.
- Every call ends, and none panics or overflows.

### Where the proofs stop
- Ignoring capitals can change the time of a crew that already had one. A D 4x crew that was timed by category D and class 4x gets the pair's row instead, if there's one spelled d 4X. So recompute published results with the kind of table that gave them.
- If a table has several faulty rows, the rows' order decides which is named. It also decides which two `ConflictingSpellings` names, and which of them comes first.
- The proofs take the raw times and the table as given, and can't tell that a plausible one was mistyped.
- They assume that memory doesn't run out, and rely on the claims of Stet's standard library, which are proved separately.
- They say nothing about how long a call takes.

## What's only tested
Tests check these things, and no proof covers them:
- Each failure's message has the right words.
- A part that's left out of a row has the value in the table above.
- D is read back, and not d, when both have rows with the same handicap.
- A program that was written for fixed allowances alone still builds, and a sample of a caller's proofs still passes.
- A field of 500,000 crews, a table of 400,000 rows, and one of 200,000 that ignores capitals, are each handled within a test's time limit.
- The demo and the examples above print what they should. test/readme.sh runs the examples in a fresh project.

The tests also compare rankings and refusals with a slow model that shares no logic with the package. No rule above depends on a check of the answer at run time.

## Working on the package
NOTES.md has the rules that must always hold.

| File | What it holds |
|-|-|
| handicap.stet | The types that the whole package uses, and the list of its five parts |
| building.stet, capitals.stet, lookups.stet, adjusting.stet, ranking.stet | The parts, each with one job and its claims |
| proved.stet, proofs/lemmas.stet | The proved rules in an organizer's terms, and the lemmas behind them |
| handicap.tests | Examples of each rule, by subject |
| tests/model.tests, tests/inputs.tests, tests/against_model.tests | The slow model, the makers of inputs, and the tests that compare the package with the model |
| tests/sizes.tests | The very large fields and tables |
| tests/older_programs.tests, tests/caller/proved.stet | What a caller's code and proofs rely on |

These two commands run every check:

    stet prove --thorough
    stet test --thorough --scripts
