# Reviews

## 2027-01-07, at 7a6b052
**No bug found.**

### What I tried
- A model of my own, written from README.md and NOTES.md, on 600 random runs with 36,000 policies. They had random curves, overlapping phrases, denials, curves set by hand, endorsements and cancellations, in two files of each kind. All five CSV tables agreed, apart from the `'` that guards against formulas.
- About 80 descriptions with abbreviations, dashes, quotes, denials and invisible characters. Each was read as README.md and NOTES.md say.
- Odd amounts, dates and terms, the largest premium, and the years 0000 and 9999.
- Files that were empty, cut short, badly quoted, pasted together, linked, piped, or in another encoding. Also the program's own output as its input, and a full disk.
- A million policies (5 s, 1.9 GB), 200,000 phrases (3 s), 200,000 endorsements on one policy, 16,000 columns, and descriptions of 2 MB (each under a second).

### For the owner to decide
The program follows its rules in each of these, but each exits with 0 and gives figures that you may not expect. They use the lists in examples/, and the worst comes first.

1. **Should a curve that's set by hand be dropped without a word?** "Snow plowing, never year-round" with `snow` in its `curve` cell stays uniform, and isn't listed for review. On 1,000.00, January earns 83.40 and not 300.00. The same happens to "Boat, year-round; snow plowing". So the column can't correct the misreadings that README.md gives as limits. This is the open question in NOTES.md. If the override is to keep winning, such a policy could be listed or refused.
2. **Should setting a curve by hand restate months that are closed?** Take "Pontoon on Lake Erie", 1,000.00 for 12 months from 2027-01-15. April closes with a reserve of 666.60. Set `boat` by hand, and May opens at 920.00. No month's `written` or `earned` from May on shows the 253.40, so booking each close's `earned` comes to 1,253.40 in all. Only endorsements and cancellations are promised to leave earlier months alone, and README.md doesn't warn of this.
3. **Should an endorsement be able to take a policy below zero?** One of -9000.00 on a policy of 1,000.00 is booked, for a net premium of -8,000.00. The same slip in a refund is refused.
4. **Should a last row with no line break be questioned?** A changes file that's cut short from `M-101,2027-06-20,endorsement,78.00` to `M-101,2027-06-20,endorsement,7` books 7.00. It's still valid CSV, and so is a file in which a stray `"` opens one description and another closes a later one. The policies between are then read as part of the first one's text.

One more is refused, and not silent. A year's policy from 2027-01-15 is still in force on 2028-01-10, but a change with that date is outside its months, 2027-01 to 2027-12.

I also tried the limits that you've already settled, and they stand as README.md gives them: exclusions, guessed full stops, and one changes file under two names, which is booked twice.
