# seasonal

This program helps a small insurer's actuary close each month. It works out how much premium has been earned, and how much is still held in reserve, when the risks are seasonal. A boat policy earns most of its premium in summer, and a snow-plowing policy earns most of it in winter.

You keep a list of earning curves, and a list of the phrases that choose them. The program looks for those phrases in each policy's coverage description, spreads the premium over the policy's months by the curve that they choose, and books any endorsements and cancellations. It lists the doubtful policies for you to review, and you can then set their curves by hand.

## Closing a month
Build the program once, with `stet release -o out/seasonal`. The commands on this page run from the project's top folder.

To close a month, give it your curves, your phrases, your changes, the month and your policies. This closes June 2027:

```sh
out/seasonal --curves examples/curves.csv --phrases examples/phrases.csv \
  --changes examples/changes.csv --as-of 2027-06 examples/policies.csv
```

```text
Policies
policy  line       premium  curve    phrase        reason
M-101   Marine     1928.00  boat     boat          longest match
M-102   Marine     2400.00  uniform  year-round    overrides winter boat storage
L-201   Liability   990.55  snow     snow plowing  longest match
L-202   Liability   266.69  uniform                no phrase matched

Earned by line of business
line       year     jan     feb     mar     apr     may     jun     jul     aug     sep     oct     nov     dec    total
Liability  2027  510.56  434.29  205.70   53.38   53.31    0.00    0.00    0.00    0.00    0.00    0.00    0.00  1257.24
Marine     2027  200.16  199.92  236.92  311.16  458.92  589.92  629.16  589.92  414.42  278.16  219.42  199.92  4328.00
All lines  2027  710.72  634.21  442.62  364.54  512.23  589.92  629.16  589.92  414.42  278.16  219.42  199.92  5585.24

For review
policy  reason                 description
L-201   also matches all year  Snow plowing for driveways. Office is open all year.
L-202   no phrase matched      Corner bakery

Reserve at 2027-06
line       opening  written  earned  closing
Liability   373.31  -373.31    0.00     0.00
Marine     2842.92    78.00  589.92  2331.00
All lines  3216.23  -295.31  589.92  2331.00
```

The first table gives each policy's curve and the phrase that chose it. The second adds up what's earned in each month, and the third lists the policies that you should look at. The last has the month's figures for your books.

The program remembers nothing between runs. So at each close, name all your policies files at the end of the command, and give `--changes` once for each file of changes. Then check that each `opening` is the last close's `closing`, because [closed months can be restated](#its-limits).

### Other ways to run it
You can leave out `--changes` if there are none, and `--as-of` if you don't want the reserve. With neither, the command above prints examples/report.txt. Only `--changes` may be given more than once. Giving any other option twice is wrong, even with the same value.

To print just one table as CSV, add `--csv` and its name, which is `policies`, `totals`, `review`, `reserve` or `schedule`. The schedule lists what each policy earns in each of its months, and the reserve needs `--as-of`. The totals and the reserve leave out `All lines` there, so that a column can be summed.

```sh
out/seasonal --curves examples/curves.csv --phrases examples/phrases.csv \
  --as-of 2027-06 --csv reserve examples/policies.csv
```

```text
line,opening,written,earned,closing
Liability,373.31,0.00,53.31,320.00
Marine,2842.92,0.00,569.92,2273.00
```

The program exits with 1 for a mistake in a file, which it names with its line. It exits with 2 for a wrong option or a file that it can't read, and with 3 if the report couldn't be written.

## The files
All the files are CSV in UTF-8 with a header row, as in examples/. Columns with other names are ignored. You can give several policies files, each with its own header. They're reported as one, in the order given, and an id may appear only once in them all. Several changes files are likewise booked as one, and the rules for changes hold across them all.

| File | Columns |
|-|-|
| Curves | `curve`, and `jan` to `dec` in basis points that sum to 10,000. The curve `uniform` is built in. |
| Phrases | `phrase`, `kind` (`risk` or `negating`), and for a risk phrase its `curve`. "not seasonal" and "year-round" always negate. |
| Policies | `policy`, `line`, `start` (2027-01-31), `months`, `premium` (1200.50, or negative for a return, but never 1.23E+06), `description`, and optionally `curve`, to set it by hand |
| Changes | `policy`, `date`, `kind` (`endorsement` or `cancellation`) and `premium`. The rows may come in any order. |

A stray comma can push text into a column with no name, so in every file, a cell there has to be blank. Unnamed columns that come before all the named ones, such as row numbers, are ignored.

A stray `"` can make several rows into one cell. So in a policies or changes file, a cell is a mistake if it holds both a line break and a date like 2027-01-31 that has a comma on one side, and a comma or a line break on the other, spaces aside. That goes for ignored columns and the header too. The line that's named is the one where the row begins.

## The rules
Phrases match whole words, in any case, and a hyphen counts as a space. A clause ends at a semicolon, a line break or the end of a sentence.

A negating phrase is *denied* where "not" is one of the two words just before it, in its clause, with no comma or other symbol between. So "not open year-round" is denied, and "leased or not, year-round" isn't. A denied phrase isn't a match.

1. If any clause has both a negating phrase that isn't denied and a seasonal one, the policy is uniform.
2. Otherwise the longest risk phrase chooses the curve. Of two that are as long, the first in the text does.
3. With no risk phrase, the policy is uniform.

A policy's months share its premium in proportion to their weights, so a term needn't be a year. Each share is rounded toward zero. The leftover cents go to the months that lost the most by that, and to the earlier month in a tie. If the curve has no weight in the whole term, the policy is uniform.

A policy is listed for review once at most, for the first of these reasons that applies.

| Reason | When |
|-|-|
| `CURVE is set by hand but overridden` | The policy's `curve` cell names a curve other than `uniform`, and rule 1 kept it from being used. |
| `no phrase matched` | The description holds no phrase, or only denied ones. |
| `CURVE has no weight in the term` | The chosen curve couldn't be used. |
| `CURVE has little weight in the term` | Its weights over the term's months average less than 200 basis points. |
| `also matches PHRASE` | The longest match chose the curve, and another phrase points to a different one. Every negating phrase points to uniform, even a denied one. A phrase doesn't count where it lies wholly inside a longer risk phrase, as "boat" does in "winter boat storage". |

The first and the last two change only the review table. Only the first applies to an override, or to a policy whose curve is set by hand.

## Setting a curve by hand
Once you've reviewed a policy, name its curve in the column `curve`. Some files in a run may have that column and others not. Where the cell is empty, the phrases choose. This is examples/by_hand.csv:

```csv
policy,line,start,months,premium,description,curve
M1,Marine,2027-01-15,12,1000.00,Pontoon on Lake Erie,boat
M2,Marine,2027-01-20,12,2000.00,Jet ski,
L1,Liability,2027-01-01,12,600.00,Corner bakery,uniform
```

```sh
out/seasonal --curves examples/curves.csv --phrases examples/phrases.csv \
  --csv policies examples/by_hand.csv
```

```text
policy,line,premium,curve,phrase,reason
M1,Marine,1000.00,boat,,set by hand
M2,Marine,2000.00,boat,jet ski,longest match
L1,Liability,600.00,uniform,,set by hand
```

The name is `uniform` or one from the curves file, spelled exactly. Any other is a mistake, and so is a curve with no weight in the policy's whole term. The policy earns by that curve, and its changes follow it as they would any other. It isn't listed for review, even if the curve has little weight in its term.

**An override still wins.** Rule 1 above holds whatever the cell says, so "Boat, year-round" with `boat` in it stays uniform, and its reason is still `overrides boat`. It's listed for review, as `boat is set by hand but overridden`. To give such a policy a seasonal curve, change its description.

## Changes and the reserve
Only the month of a change's date counts, and it has to be one of the policy's original months.

- An **endorsement** adds its premium, which may be negative. That's spread by itself, from its month to the end of the original term. It uses the curve that the policies table shows, or the uniform one if that has no weight in those months. It can't be in a later month than its policy's cancellation.
- A premium of zero or more and **all its endorsements**, in all the files, can't add up to less than zero. Only that sum counts, and a negative premium isn't checked. The mistake is on the line of the policy's most negative endorsement, or the first read in a tie.
- A **cancellation** ends the policy, and there can be only one. What the policy and its endorsements would have earned from that month on is *unearned*. The premium is the refund, as a negative amount or zero, and if it's empty, all that's unearned is reversed, even if that writes an amount above zero, as it does on a return premium. The month earns what's unearned and not refunded, even out of season or below zero.
- A **refund** that's typed can't be larger than the policy's premium and all its endorsements together. A refund of zero is accepted on any policy.

The policies table shows the premium net of endorsements and the refund. In the reserve, a policy's premium is `written` in its start's month, and an endorsement or a refund in its own. `closing` is all that's written up to the month's end, less all that's earned by then, and `opening` is the closing of the month before.

NOTES.md has the finer rules.

## Its limits
**Closed months can be restated.** Each run works every month out afresh. So a change that arrives late, a curve that you set by hand or a curve whose weights you edit alters months that you've already closed, and no later month's `written` or `earned` shows the difference. The only sign is an `opening` that differs from the last `closing`, so compare them at every close. For example, "Boat" for 1,000.00 from January closes June at 580.00. If a May cancellation first arrives in July, July opens at 0.00, and no close shows the refund.

### When you close a month
- The reserve knows only the files that it's given, so give it every month's policies that are still running or that have a change. Two identical endorsements are both booked, and a typed refund isn't checked against what's unearned.
- Giving `--changes` the same name twice is a wrong option, but names are compared exactly. So `may.csv` and `./may.csv`, or a copy, count as two files, and their endorsements are booked twice.
- `--as-of` doesn't cut off the other tables, which still include later policies and changes.
- Part months aren't prorated. Each policy month earns in the calendar month in which it begins, so a year from 31 March earns from March to February. A change dated in the last March is refused, though the policy is still in force.
- The uniform curve is in whole basis points, so its months aren't exactly a twelfth each.

### When you describe coverage or keep the phrase list
- Exclusions aren't understood. "No boat" gets the boat curve, and only "not" denies, so "Snow plowing, never year-round" is uniform. Neither is listed for review.
- Only the listed wordings negate. "Non-seasonal boat rental" and "Boat, not a seasonal risk" get the boat curve, and aren't listed, unless you add "non-seasonal" and "not a seasonal" to the phrase list as negating.
- "Isn't" doesn't deny, and a quote stops a denial. So "Snow plowing isn't year-round" and `Snow plowing, not "year-round"` are uniform, and aren't listed.
- A denial reaches only two words. In "Snow plowing, not open all year round", "all year" is denied, but "year round" is three words from "not", so it overrides. The policy is uniform, and isn't listed.
- An override in one clause makes the whole policy uniform, so "Boat, year-round; snow plowing" is uniform, and isn't listed.
- A comma doesn't end a clause, and some full stops are guessed. "Main St. Office" is read as one clause, like "Lake St. Clair", and "J. Smith" as two, like "Coverage A. Office". A hyphen always counts as a space, so "first year - round trip" holds "year-round".

### When you enter policies and changes
- A misspelled `curve` header, such as `curves`, is ignored like any other column, and so are the curves in it.
- A long term isn't questioned, so 365 typed for `months` runs for 30 years.
- A start in an early year, such as 0027, is accepted. So is any name for a line: "Marine" and "marine" are totaled apart, and one called "All lines" looks like the grand total.
- Only the sum of a premium and its endorsements is checked. So a policy can be below zero between two endorsements, and can end below zero if it's canceled with an empty refund, which reverses just what's unearned.

### When you edit or save a CSV file
- A stray quote is only guessed at, by a date between it and the next quote. Rows are still lost if no date there is a real one written like 2027-01-31, and the curves and phrases files aren't checked at all. The guess also refuses an honest cell of several lines that has "Surveyed, 2026-05-01, no faults". Put a word beside the date, as in "Surveyed on 2026-05-01, no faults".
- A stray comma isn't noticed if it pushes text into an ignored column that has a name, and the row is no longer than the header. So `1,200.00` is still read as 1.00 if a column `note` takes the rest.
- A file that's cut short is read as it is, if it's still valid CSV. So a last row that ends in `7`, where it had `78.00`, books 7.00.

## What's proved, and what's only tested
The arithmetic is proved, which means that it holds for every input, in any run that doesn't crash. Every curve's weights sum to 10,000, and what each policy earns adds up to its net premium, to the cent. The totals and the reserve count each of those cents once, under the right line and month. An endorsement or a cancellation never alters a month before the one that it's dated in. It's also proved that the phrases that were found choose the curve by the rules above.

Reading your files, finding the phrases in a description and printing the tables are only tested. Nor can a proof tell whether a phrase means what the underwriter meant, so the limits above still apply.

### What's only tested
The proofs begin with what was read and end with the figures, so they leave out these jobs:
- The program **reads** the options and the files, and names their mistakes, such as stray quotes and text under an unnamed column. That includes taking in every policies file and every row, looking up a curve's name, and putting each date in the right month.
- It **finds the phrases** in a description, and works out where each lies, how long it is and whether it's denied.
- It **prints** the tables, as text or CSV. That includes which tables appear, and every cell that isn't named below, such as all the amounts and reasons.

### What's proved of choosing a curve
These start from the phrases that were found in the policy's own description.
- A negating phrase that isn't denied, in the same clause as a seasonal one, makes the policy uniform, even if another curve is set by hand. The two phrases that are named come from one clause.
- Otherwise a policy whose curve is set by hand earns by that curve, which has weight in its term, and it has no phrase.
- Otherwise the longest risk phrase chooses the curve, or the first found of two that are as long. With no risk phrase, the policy is uniform.
- A denied phrase overrides nothing, and isn't a match.
- A phrase disagrees with the longest match exactly when it points to another curve and isn't inside a longer risk phrase. Of several, the one that's picked ends first, or is the longer of two that end together.

### What's proved of clauses
- A description is cut at every semicolon and line break, and nowhere else but at a `.`, `…`, `!` or `?`. Which of those four marks cut it is only tested.
- No ASCII letter or digit is lost or moved, however long the clause. Lower case, the spaces between words and most other characters are only tested.

### What's proved of earning
- Every curve's weights sum to 10,000.
- A policy earns by its chosen curve, or by the uniform one if that has no weight in its term. So little weight or a phrase that disagrees never changes a cent.
- An endorsement earns by its policy's curve, or by the uniform one if that has no weight in the months that are left.
- A premium and each endorsement are spread by themselves. Until any cancellation, a month earns the sum of its shares of them.
- Each share is less than a cent from exact, is zero if its month has no weight, and never has the opposite sign to the amount that's spread. The leftover cents go to the months that lost the most, and to the earlier month in a tie.
- A policy has an earned amount for each of its months, up to any cancellation's, and they sum to its net premium.
- One policy's curve and amounts, and whether it's listed for review, don't depend on any other policy. So setting a curve by hand moves no other.

### What's proved of changes
- A cancellation's month earns just what's unearned and not refunded, which is nothing if the refund was left empty.
- A premium of zero or more and its endorsements never add up to less than zero. That all other endorsements are accepted is only tested.
- A refund that's typed as a negative amount never leaves its policy's net premium below zero. That every other refund is accepted is only tested.
- An endorsement or a cancellation never alters what's written, earned or held in reserve for an earlier month. Nor does it alter a policy's curve, its phrase or whether it's listed for review.
- Every changes file among the options is passed on to be read, or the run stops. With no such file, there are no changes.

### What's proved of the report
- Every policy that was read is reported, using the phrase list that was read and the changes that were read for its id. The policies table has its id, the curve that it earned by and the phrase that was chosen.
- A policy with a curve of its own either earns by that curve or is listed for review.
- The review table has one row, with its id, for each policy whose own curve isn't `uniform` and is overridden, and for each that has no curve of its own and that matched no phrase, has no weight or little weight in its term, or has a phrase that disagrees with its longest match. It has no other rows.
- Each total for a line and a month is just what that line's policies earn in that month, and the totals add up to the net premium.
- Every line has a reserve, whose four figures are the sums of its own policies', and it earns what the totals say. Opening plus written less earned is closing, and closing is zero once all the line's policies have ended. The same holds for all lines together.
- Nothing is printed until the whole report is made, and a run that makes one exits with 0 only if it printed it all.

### What's checked on every run
The program checks that no sum overflows, and that each change is in one of its policy's months. Premiums and changes that would break either rule are refused as they're read.

### How it's tested
Beside the examples, a slow model checks every cell of every table, on generated curves, phrase lists and policies whose descriptions have capitals, hyphens, denials, abbreviations and line breaks. Some have curves set by hand. They come in two files, with endorsements and cancellations shuffled and split among up to five files.

Other generated tests check that two stray quotes in one column never lose a row, that no text under an unnamed column is dropped once a named one has come, that splitting changes alters neither the report nor the row that a mistake names, that setting one policy's curve leaves the others' rows alone, and that every file on a command line is used or the run stops. A script runs the built program on 90,000 policies, 225,000 changes in up to 500 files, and 10,000 phrases.

To check it all, run `stet prove --thorough` and `stet test --thorough --scripts`. A module's own tests are beside it in src/, and src/main.tests runs this page's examples. The other tests of the whole program are in src/end_to_end/, by subject, and the helpers that they share are in src/test_helpers/.
