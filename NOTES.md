# Notes

## Open questions about the spec
- **Should the uniform curve earn exactly a twelfth each month?** Its weights have to be basis points that sum to 10,000, so January, April, July and October get 834 and the rest 833. A premium of 1,200.00 earns 100.08 or 99.96 a month, and 300.00 in any three months running.
- **What is a clause?** Here it ends at a semicolon, a line break or the end of a sentence, and not at a comma. So "Boat, not seasonal" is uniform, and "Boat. Not seasonal." gets the boat curve.
- **Should a policy be listed for review if its curve hangs on a doubtful full stop or hyphen?** Here the program guesses, and doesn't say so. "Snow plowing on Main St. Office is open year-round" is one clause, like "Lake St. Clair", and so is "Snow plowing.Office is open year-round". "Boat owned by J. Smith, not seasonal" is two, like "Coverage A. Office", and so is one with an abbreviation that isn't listed. "First year - round trip" holds "year-round".
- **Does an override in one clause beat a seasonal match in another?** Here it does, since the spec says that "the policy then gets the uniform curve". So "Boat, year-round; snow plowing" is uniform.
- **Should "not year-round" negate?** It holds the negating phrase "year-round", which the spec says beats any longer match. So "Snow plowing, not year-round" is uniform, which is probably not what the underwriter meant. It could keep its curve, or be listed for review.
- **Should an ordinary risk beat a seasonal one just by being longer?** Here it does, so with the example's phrases "Homeowners with a boat" is uniform. Nor are exclusions understood, so "No boat" gets the boat curve. Neither is listed for review.
- **What does a policy earn if its curve has no weight in its term,** as with snow plowing from June to August? Here it gets the uniform curve, and is listed for review. With any weight at all it isn't listed, so a boat from November to February earns its whole premium in November.
- **Are part months prorated?** Not here. Each policy month earns in the calendar month in which it begins, so a year from 31 March earns from March to February.
- **Should odd cells be refused?** Here a premium of 1.23E+06 is accepted, though a spreadsheet may have rounded it, and so is a start in the year 0027. "Marine" and "marine" are totaled apart, and a line called "All lines" looks like the grand total.

## Rules that must always hold
1. No curve is used unless its twelve weights sum to exactly 10,000 basis points.
2. What a policy earns adds up to its written premium, to the cent.
3. A policy earns only in its own months, and each month is within a cent of its share by the curve. The leftover cents go to the months that lost the most, and then to the earlier one.
4. A negating phrase in the same clause as a seasonal phrase makes the policy uniform, however long the seasonal phrase is.
5. A policy whose text matches no phrase is uniform, and is always listed for review. The only others that are listed are those whose curve has no weight in their term.
6. The totals count every policy's cents once, under its own line of business and in the right month.
7. A mistake in an input stops the run and is named. I never get a report that quietly leaves something out.

## Other rules that a user would notice
- Plurals aren't guessed, so "boat" doesn't match "boats". List both.
- A phrase doesn't match across punctuation, apart from a hyphen, an en dash (–) or a full stop that doesn't end a sentence. A long dash (—) parts words as a comma does.
- `.`, `…`, `!` and `?` end a sentence, but never before a comma or a colon. `!)` and `?)` end one only before a capitalized word, which a word all in capitals isn't.
- A full stop doesn't end a sentence if a letter or a digit comes right after it, in "No. 12", or after an abbreviation that leads into a name, such as St., Mr., ft. or e.g. After other abbreviations, such as Inc., hp. or etc., it ends one only before a capitalized word. Both lists are at the top of src/sentences.stet.
- A line break is any that Unicode has, including the vertical tab that word processors use.
- A risk phrase may choose `uniform`, which keeps ordinary risks off the review list. It competes by length like any other, but isn't seasonal, so a negating phrase beside it overrides nothing.
- A phrase's length is in characters, counting one space between words and one on each side of a symbol. So "snow/ice" is as long as "snow / ice".
- If several clauses have an override, the first is reported, with its longest seasonal phrase. Of several negating phrases, the one that ends first is reported, or the longer of two that end together.
- A negating phrase with no risk phrase counts as a match, so that policy isn't listed for review.
- A phrase may be listed twice only with the same meaning, and has to be one clause.
- A curve's name or a policy's id may appear only once in its file. So may the name of a column that's used. Blank rows are skipped, even above the header.
- Names of curves and lines, and policy ids, are compared exactly, apart from the spaces around them.
- An amount with a fraction of a cent is refused, and not rounded. So is one with a comma.
- A term has to end by the year 9999, and a file's premiums, without their signs, can't add up to more than 92,233,720,368,547,758.07.
- Policies are reported in the file's order, and totals by line and then year. The CSV totals leave out "All lines", so that a column can be summed.
- In CSV output, a cell that a spreadsheet would run as a formula gets a `'` before it.
