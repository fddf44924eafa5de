# Reviews

## 2027-01-07, at 7a6b052
**No bug found.**

### What I tried
- A model of my own, written from README.md and NOTES.md, on 600 random runs with 36,000 policies. They had random curves, overlapping phrases, denials, curves set by hand, endorsements and cancellations, in two files of each kind. All five CSV tables agreed, apart from the `'` that guards against formulas.
- About 80 descriptions with abbreviations, dashes, quotes, denials and invisible characters. Each was read as README.md and NOTES.md say.
- Odd amounts, dates and terms, the largest premium, and the years 0000 and 9999.
- Files that were empty, cut short, badly quoted, pasted together, linked, piped, or in another encoding. Also the program's own output as its input, and a full disk.
- A million policies (5 s, 1.9 GB), 200,000 phrases (3 s), 200,000 endorsements on one policy, 16,000 columns, and descriptions of 2 MB (each under a second).

### For the owner to decide
The program follows its rules in each of these, but each exits with 0 and gives figures that you may not expect. They use the lists in examples/, and the worst comes first.

1. **Should a curve that's set by hand be dropped without a word?** "Snow plowing, never year-round" with `snow` in its `curve` cell stays uniform, and isn't listed for review. On 1,000.00, January earns 83.40 and not 300.00. The same happens to "Boat, year-round; snow plowing". So the column can't correct the misreadings that README.md gives as limits. This is the open question in NOTES.md. If the override is to keep winning, such a policy could be listed or refused.
2. **Should setting a curve by hand restate months that are closed?** Take "Pontoon on Lake Erie", 1,000.00 for 12 months from 2027-01-15. April closes with a reserve of 666.60. Set `boat` by hand, and May opens at 920.00. No month's `written` or `earned` from May on shows the 253.40, so booking each close's `earned` comes to 1,253.40 in all. Only endorsements and cancellations are promised to leave earlier months alone, and README.md doesn't warn of this.
3. **Should an endorsement be able to take a policy below zero?** One of -9000.00 on a policy of 1,000.00 is booked, for a net premium of -8,000.00. The same slip in a refund is refused.
4. **Should a last row with no line break be questioned?** A changes file that's cut short from `M-101,2027-06-20,endorsement,78.00` to `M-101,2027-06-20,endorsement,7` books 7.00. It's still valid CSV, and so is a file in which a stray `"` opens one description and another closes a later one. The policies between are then read as part of the first one's text.

One more is refused, and not silent. A year's policy from 2027-01-15 is still in force on 2028-01-10, but a change with that date is outside its months, 2027-01 to 2027-12.

I also tried the limits that you've already settled, and they stand as README.md gives them: exclusions, guessed full stops, and one changes file under two names, which is booked twice.

## 2027-01-07, at 4fc14b2
**One small bug found.** The examples use the lists in examples/.

### The bug: some words that are all in capitals start a sentence, so an override is lost
The input:

```csv
policy,line,start,months,premium,description
M1,Marine,2027-01-15,12,1000.00,"BOAT WITH 300 HP. V8 ENGINE, USED YEAR-ROUND"
```

- **The right answer** is `uniform`, with the reason `overrides boat`, so January and July each earn 83.40. NOTES.md says that a full stop after "hp." ends a sentence only before a capitalized word, "which a word all in capitals isn't". So this is one clause, and rule 4 applies.
- **The program** gives `boat`, with the reason `longest match`. January earns 0.00 and July 220.00. With "GM" in place of "V8", it gives the right answer.
- These lose their overrides too:
  - "Boat with 300 hp. V8 engine, used year-round"
  - "BOAT WITH 300 HP. I/O ENGINE, USED YEAR-ROUND"
  - "SNOW PLOWING BY ACME INC. F150 TRUCKS, NOT SEASONAL"
  - "BOAT, ACME INC. D/B/A LAKE TOURS, YEAR-ROUND", though "DBA" is read rightly
  - "BOAT OWNED BY ACME INC. U.S. WATERS, YEAR-ROUND", though "US" is read rightly
  - "BOAT (1998?) V8, YEAR-ROUND", though "HULL" is read rightly

It's small, because each of these is listed for review, as `also matches`. An earlier ticket also said not to sharpen the guesses about full stops. I count it because NOTES.md states this rule, and the program breaks it.

### What I tried
- Closing 37 months in a row on 40 random books of 150 policies, giving each close only the running policies and their changes so far. Every opening was the last close's closing, and all that was written was earned.
- 1,500 files with one mistake among blank rows, cells of several lines, CR LF and byte-order marks. Each named the right line.
- 1,500 runs with amounts of both signs at or near the limit on their sum, with refunds left empty. None overflowed.
- About 70 more descriptions, many in capitals. Also odd options and headers, and ids with line breaks or formulas.
- Pipes that stall for 70 s on either side, and an output that's closed or doesn't block.
- 40,000 files, 200,000 lines of business, 200,000 curves, a schedule of 6 million rows (1.9 GB), a term of 95,676 months with 500 endorsements, and 29 phrases nested in each other. Each took under 3 s.
- README.md's release command, in a fresh clone. It passes, and its program prints examples/report.txt.

### For the owner to decide
These are new since the last review, whose cases still stand. Each follows the rules, exits with 0 and lists nothing for review. The worst comes first, and each policy is 1,000.00 for 12 months from 2027-01-15.

1. **Should a change that arrives late restate months that are closed?** "Boat" closes June with a reserve of 580.00. A cancellation dated 2027-05-20, with an empty premium, then arrives in July's file. July shows 0.00 in all four columns, so no close ever shows the refund of 920.00, or takes back the 340.00 that May and June had earned. Editing a curve's weights restates closed months too. It's like the last review's second case, and the only sign is an opening that isn't the last closing.
2. **Should "non-seasonal" negate?** "Non-seasonal boat rental" gets the boat curve, by the phrase "seasonal boat rental". "Boat, not a seasonal risk" gets it too. You can add both wordings to the phrase list as negating, but nothing tells you that they're needed.
3. **Should quotes or "isn't" stop a denial?** `Snow plowing, not "year-round"` is uniform, since a quote is a symbol. So is "Snow plowing isn't year-round". January earns 83.40 and not 300.00.
4. **Should a misspelled `curve` header be questioned?** A column headed `curves` or `own curve`, or `curve` with an invisible character, is ignored like any other. "Jet ski" with `snow` in it then earns by `boat`.
5. **Should a very long term be questioned?** With 365 typed for `months`, "Boat" earns 33.10 in its first year, and runs until 2057.

I also tried two limits that README.md gives. Two identical endorsements of 100.00 are both booked. A refund of 900.00 on "Boat" in November, when 10.00 is unearned, makes that month earn -890.00.
