# Reviews

## 2027-01-07, of a19b435
**No bug found.**

### What was tried
All of it was through a separate program that added the package with `stet add`.
- 60,000 random tables and races, compared with a model in exact fractions. Each table that was accepted was used as built, and after asking once and twice to ignore capitals. Every time, place, row read back and message agreed. They had close ties, the edges of every range, the largest and smallest Ints, repeated and conflicting rows, and odd labels: empty, long, with spaces or NUL, É and é, ß, dotless ı, and the characters on either side of a to z and A to Z.
- 1,000,000 crews that all tie, all share a bow number, or come in random or rising-then-falling order. Tables of 262,144 rows that are all spellings of one label, or have long labels that are nearly alike. A 10 MB label. No run took 5 s.
- A program that knows only fixed allowances. It prints the same with today's package, the one before capitals, and the one before published rows.
- Seven slips, each put in a copy of the package. `stet prove` passed only the one that changed a left-out part's default, which README.md lists as only tested.

### For the owner to decide
Both follow the ticket or NOTES.md, so neither is a bug.
1. **Ignoring capitals can change the winner of a race that was already ranked, with no warning.** Take the ticket's case 1 rows, and add pair d 4X with a fixed allowance of 10,000. Bow 1 is D 4x with 1,094,424, and bow 2 is A 1x with 1,150,000. The original table gives bow 2 the win, 115000 to 120000. The new one gives bow 1 the pair's row, and the win with 108442. So a results program that starts asking could shift a published ranking when it's recomputed. Is that wanted, or should such a table be refused?
2. **Two rows that no crew uses can stop a table from ignoring capitals.** With category M at a factor of 1,000,000 and category m at 900,000, asking fails with `ConflictingSpellings`, which names both. A d 4x crew then still has no handicap, though the table has category D and class 4x. The ticket lets a program ask of any table, and mentions no refusal. This is the first open question in NOTES.md.

A raw time of 1 ms still wins a race, at 0.00. The owner has already settled that vetting times is the caller's job.

## 2027-01-07, of f3e63c6
**No bug found.** This second review looked where the first didn't: at other targets, at callers that prove, save or share things, and at accents.

### What was tried
All of it was through separate programs that added the package with `stet add`.
- A caller built for JavaScript, Wasm and Python, each against a new model in exact fractions, on 20,000 shuffled races. They had close ties, times and bow numbers around 2^53 and 2^63, emoji, combining accents, and letters that resemble a to z, such as the Kelvin sign. Nothing differed. In JavaScript and in Wasm, 100,000 crews and rows took under a second.
- Recomputing a race of 2,000 crews: from saved JSON, from its own ranking, and in 16 tasks that share a table. The ranking never changed. A table that's built as a constant gives the right times too.
- Five programs written for fixed allowances, put through `stet release` with that package and with today's. They had claims, `must not panic`, constants, or their own types named `Row`, `Scope` and `Fault`. All print the same, but see 1 below.
- `stet release` of the package, and `stet prove deps` in a caller. Both pass.
- README.md's gap about the rows' order. It changed which rows a refusal named, but each was a real fault, so it hurts nobody.

### For the owner to decide
An owner could fairly have wanted each of these, so none is counted as a bug.
1. **An older program that proves that a timed crew has an allowance can't be released any more.** Take a function of a `Crew` and a `Table`, under `must not panic`, that calls `adjusted_hundredths` and then `allowance_ms(…) else panic(…)`. With the package at 32cfe74, `stet release` passes. With today's it fails, though the program only uses `Table.new`, and still runs and prints the same. So does one that says this as a claim. The ticket on published rows asked both that `allowance_ms` give none for some timed crews, and that older programs "still build unchanged" (NOTES.md's rule 9). Does that promise cover a caller's proofs?
2. **A slip in a pair's labels can change the winner, with no warning.** Take the capitals ticket's case 1 rows, and add pair D 4x with a fixed allowance of 10,000. Bow 1 is D 4x with 1,094,424, and bow 2 is A 1x with 1,150,000. Bow 1 wins, 108442 to 115000. If that row's class is typed as "4x ", with a space, or its labels are swapped, it matches nobody. Bow 1 then gets 120000 from the two lists, and loses. README.md warns that a mistyped table can't be told from a right one. Should a program be able to ask which rows a race didn't use?
3. **Whether é matches É depends on how the accent is stored.** Write the capitals ticket's case 4 with each accent as a plain letter and then U+0301, which looks the same. The élite 4x crew then gets 118242, where the case gives it no handicap. Written that way, categories É and é with different factors make `ignoring_capitals` fail. That follows "a to z are read as A to Z", but not "é and É must still match exactly". Which should win? Labels that store the accent in different ways never match each other.
4. **A program can't save published rows as JSON directly.** A record that's `Json` and holds a `List<Row>` doesn't compile, because of `Scope`, and a caller isn't allowed to add `Scope is Json`. `Handicap`, `Crew` and `Standing` all work, and `Row` compiles as `Bytes`. So a program that keeps its table in JSON, to recompute results later, needs a row type of its own. Nothing promises JSON. Is it wanted?
