# Reviews

## 2027-01-07, of a19b435
**No bug found.**

### What was tried
All of it was through a separate program that added the package with `stet add`.
- 60,000 random tables and races, compared with a model in exact fractions. Each table that was accepted was used as built, and after asking once and twice to ignore capitals. Every time, place, row read back and message agreed. They had close ties, the edges of every range, the largest and smallest Ints, repeated and conflicting rows, and odd labels: empty, long, with spaces or NUL, É and é, ß, dotless ı, and the characters on either side of a to z and A to Z.
- 1,000,000 crews that all tie, all share a bow number, or come in random or rising-then-falling order. Tables of 262,144 rows that are all spellings of one label, or have long labels that are nearly alike. A 10 MB label. No run took 5 s.
- A program that knows only fixed allowances. It prints the same with today's package, the one before capitals, and the one before published rows.
- Seven slips, each put in a copy of the package. `stet prove` passed only the one that changed a left-out part's default, which README.md lists as only tested.

### For the owner to decide
Both follow the ticket or NOTES.md, so neither is a bug.
1. **Ignoring capitals can change the winner of a race that was already ranked, with no warning.** Take the ticket's case 1 rows, and add pair d 4X with a fixed allowance of 10,000. Bow 1 is D 4x with 1,094,424, and bow 2 is A 1x with 1,150,000. The original table gives bow 2 the win, 115000 to 120000. The new one gives bow 1 the pair's row, and the win with 108442. So a results program that starts asking could shift a published ranking when it's recomputed. Is that wanted, or should such a table be refused?
2. **Two rows that no crew uses can stop a table from ignoring capitals.** With category M at a factor of 1,000,000 and category m at 900,000, asking fails with `ConflictingSpellings`, which names both. A d 4x crew then still has no handicap, though the table has category D and class 4x. The ticket lets a program ask of any table, and mentions no refusal. This is the first open question in NOTES.md.

A raw time of 1 ms still wins a race, at 0.00. The owner has already settled that vetting times is the caller's job.
