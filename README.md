# handicap
A Stet package that adjusts masters rowing times by age and boat-class handicaps, and ranks the crews. It uses whole numbers only, and reads nothing but its arguments, so results that are recomputed later match the ones published on the day.

## Using it
Add it to your project, where DIR is this folder:

    stet add DIR regatta/handicap

Then give it the regatta's table and the crews' raw times:

```stet
import regatta/handicap { Crew, Handicap, Table }

fn main() {
  handicaps = Table.new([
    Handicap { category: "A", boat_class: "1x", allowance_ms: 0 },
    Handicap { category: "D", boat_class: "1x", allowance_ms: 13_200 },
  ])

  crews = [
    Crew { bow: 4, category: "A", boat_class: "1x", raw_ms: 229_995 },
    Crew { bow: 1, category: "A", boat_class: "1x", raw_ms: 231_046 },
    Crew { bow: 2, category: "D", boat_class: "1x", raw_ms: 243_204 },
  ]

  for standing in handicap.rank(crews, handicaps) {
    Console.print("{standing.place}: bow {standing.crew.bow}, {standing.adjusted_hundredths}")
  }
}
```

That prints each place, bow number and adjusted time, in hundredths of a second:

    1: bow 2, 23000
    1: bow 4, 23000
    3: bow 1, 23105

demo/main.stet is a longer example, which prints times as 3:50.00.

A handicap is an allowance in milliseconds that's taken off the raw time, and a negative one adds time. The table has one for each pair of age category and boat class. Those are your own labels, and are compared exactly, so "D" isn't "d". Leave out crews that didn't finish.

| Call | What it returns | It fails with |
|-|-|-|
| `Table.new(rows)` | The table | `ConflictingHandicaps`, if two rows give one category and class different allowances |
| `handicaps.allowance_ms(category, boat_class)` | The allowance, or none | |
| `adjusted_hundredths(crew, handicaps)` | One crew's adjusted time | `InvalidCrew`, if the table has no row for the crew, or its raw time or its unrounded adjusted time is zero or less |
| `rank(crews, handicaps)` | A `Standing` for each crew, fastest first | `DuplicateBow`, if two crews have one bow number, or `InvalidCrew` as above |

One bad crew stops the whole ranking, and the failure gives its bow number.

## What's proved
These hold for every input. The claims are in handicap.stet and proved.stet, and `stet prove` refuses a claim in either that's only tested.
- An adjusted time is the raw time less the allowance in the row for the crew's category and class, rounded exactly to hundredths, with halves going up.
- In one category and class, a crew with a faster raw time never gets a slower adjusted time, or a worse place.
- Across categories and classes, a crew that's ahead on handicap before rounding never gets a worse place, and one that's ahead by 10 ms or more gets a better one.
- Crews are listed by rounded time and then by bow number, and share a place exactly when their rounded times are equal. A place is one more than the number of faster crews, as in 1, 2, 2, 4.
- Every crew appears exactly once in the ranking, and nobody else does.
- Each call fails in just the cases listed above, so a valid race is never refused.
- A refusal names a real fault. `rank` names the lowest repeated bow number, or else the invalid crew with the lowest bow number and a problem that it has. `Table.new` names the category and class of the first row that contradicts an earlier one.
- Reordering the crews or the table's rows doesn't change the ranking, or the failure that `rank` gives. Nor does it change whether `Table.new` refuses the rows.
- Every call ends, and none panics or overflows.

### Where the proofs stop
- If a table has conflicts in several categories or classes, the one that's named depends on the order of its rows.
- They take the raw times and the table as given, and can't tell that a plausible one was mistyped.
- They assume that memory doesn't run out, and rely on the claims of Stet's standard library, which are proved separately.
- They say nothing about how long a call takes.

## What's only tested
- The wording of the failures' messages.
- That a field of 500,000 crews is ranked within a test's time limit.
- The demo, and the example above, which test/readme.sh runs in a fresh project.

tests/model.tests also compares rankings and refusals with a slow model that shares no logic with the package. No rule above depends on a check of the answer at run time.

To run every check:

    stet prove --thorough
    stet test --thorough --scripts
