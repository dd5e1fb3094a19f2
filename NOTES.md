# Notes

## Open questions about the spec
- **How is a handicap applied?** SPEC.md gives no formula. Here it's a whole number of milliseconds that's taken off the raw time, and the table has one for each pair of age category and boat class. A regatta that uses percentages, or seconds per kilometer, has to work out the milliseconds for its course. A true percentage of each crew's own time can't be expressed.
- **Which place follows a tie?** Here places are skipped, as in 1, 2, 2, 4.
- **Can two crews have one bow number?** Here they can't, since the spec has no other way to order a tie. Races that reuse numbers have to be renumbered to be ranked together.
- **What about a crew that didn't finish?** The spec gives every crew a time, so the caller leaves such a crew out.
- **Should one bad crew hold up everyone's results?** Here it does: `rank` refuses the race and names the crew, since the spec wants every crew in the ranking. The alternative is to rank the rest and list the bad crews apart, but places could then shift once those are corrected.
- **Is there a shortest believable time?** Here any positive time is accepted. A raw time of 1 ms is ranked first at 0.00, and so is 13,204 ms with an allowance of 13,200, though 13,200 ms is refused. The alternative is a minimum that the organizer gives for the course. Refusing only 0.00 would still let 0.01 win.
- **Which conflict should a table name, if it has several?** Here it's the first row that contradicts an earlier one, so reordering the rows can change which is named, though never whether the table is refused. The alternative is the lowest category and class, whatever the order.

## Rules that must always hold
1. In one category and class, a crew that rowed faster never gets a slower adjusted time, or a worse place.
2. An adjusted time is the raw time less the crew's own handicap, rounded exactly to hundredths, with halves going up.
3. Crews with equal rounded times share a place, and are listed by bow number. A crew's place is one more than the number of crews with a faster rounded time.
4. The ranking is the same whenever it's worked out, in whatever order the crews and the handicaps are given. So is a refusal from `rank`.
5. Every crew appears exactly once in the ranking.
6. Bad data is refused, and never ranked on a guess. A refusal names a real fault, and a valid race is never refused.

## Other rules
- Any Int can be a bow number.
- Of several faults, `rank` reports the lowest repeated bow number, or else the invalid crew with the lowest bow number.
- A crew with both a raw time of zero or less and no row in the table is refused for its raw time.
