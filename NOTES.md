# Notes

## Rules that must always hold
1. With any table, in one category and class, a crew that rowed faster never gets a slower adjusted time, or a worse place.
2. An adjusted time is the raw time multiplied by each factor that applies, less each allowance that applies. Nothing is rounded before the end: the exact result is rounded once, to hundredths, with halves going up.
3. Crews with equal rounded times share a place, and are listed by bow number. A crew's place is one more than the number of crews with a faster rounded time.
4. The ranking is the same whenever it's worked out, in whatever order the crews and the rows are given. So is a refusal from `rank`, and whether a table is refused.
5. Every crew appears exactly once in the ranking.
6. Bad data is refused, and never ranked on a guess. A refusal names a real fault, and a valid race is never refused.
7. If a crew's pair of category and class has a row, only that row applies. Otherwise its category's row and its class's row both apply, and it has no handicap unless both are there.
8. `allowance_ms` gives a whole handicap or none, and never a part of one.
9. An older program still builds, and gets the same answers and messages. So `Handicap` gains no field, `Problem` no case, and `Table.new`, `adjusted_hundredths` and `rank` no kind of failure, and a table compares labels exactly unless it came from `ignoring_capitals`.
10. With a table that ignores capitals, changing the capitals (a to z) in a crew's labels never changes its adjusted time or its place.

## Other rules
- Any Int can be a bow number.
- A crew with both a raw time of zero or less and no handicap is refused for its raw time.
- When a table that ignores capitals chooses which spelling of a pair to read back, it compares the categories before the classes.
