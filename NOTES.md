# Notes

## Open questions about the spec
The ticket on capitals doesn't say what to do if a table has two rows whose labels differ only in capitals, such as categories D and d.
- If their handicaps differ, should the table be refused when it's asked to ignore capitals? It is, even if no crew uses those rows. Choosing by the crew's spelling would break rule 10, by the rows' order rule 4, and any other way rule 6.
- If their handicaps are the same, which spelling should be read back? They count as one repeated row, and the spelling with a capital where they first differ is read back, so D and not d. A pair's category is compared before its class.

## Rules that must always hold
1. With any table, in one category and class, a crew that rowed faster never gets a slower adjusted time, or a worse place.
2. An adjusted time is the raw time multiplied by each factor that applies, less each allowance that applies. Nothing is rounded before the end: the exact result is rounded once, to hundredths, with halves going up.
3. Crews with equal rounded times share a place, and are listed by bow number. A crew's place is one more than the number of crews with a faster rounded time.
4. The ranking is the same whenever it's worked out, in whatever order the crews and the rows are given. So is a refusal from `rank`, and whether a table is refused.
5. Every crew appears exactly once in the ranking.
6. Bad data is refused, and never ranked on a guess. A refusal names a real fault, and a valid race is never refused.
7. If a crew's pair of category and class has a row, only that row applies. Otherwise its category's row and its class's row both apply, and it has no handicap unless both are there.
8. `allowance_ms` gives a whole handicap or none, and never a part of one.
9. A program that was written when a handicap was only a fixed allowance still builds, and gets the same answers and messages. So `Handicap` gains no field, `Problem` no case, and `Table.new`, `adjusted_hundredths` and `rank` no kind of failure.
10. With a table that ignores capitals, changing the capitals (a to z) in a crew's labels never changes its adjusted time or its place.
11. A program that doesn't ask to ignore capitals has its labels compared exactly, and gets the same answers and messages as before it could ask. Asking leaves the original table as it was.

## Other rules
- Any Int can be a bow number.
- Of several faults, `rank` reports the lowest repeated bow number, or else the invalid crew with the lowest bow number.
- A crew with both a raw time of zero or less and no handicap is refused for its raw time.
- A table is refused for its length, or else for the first fault of its first faulty row, even if no crew uses that row.
- Reading back gives no rows for a category and class that have no handicap, even if one of the two has a row.
- A table that ignores capitals reads a to z as A to Z, in categories and classes and in all three kinds of row, and overlooks nothing else. It has the original's handicaps and length, and asking again changes nothing.
- Such a table reads a row back as the organizer spelled it, and the ranking gives each crew's labels as they were entered.
