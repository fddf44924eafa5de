# Notes

## Rules that must always hold
1. No curve is used unless its twelve weights sum to exactly 10,000 basis points.
2. What a policy earns adds up to its net premium, to the cent. That's its premium, its endorsements and its refund.
3. A policy earns only in its own months, and in none after its cancellation's. Its premium and each endorsement are spread by themselves, with each month within a cent of its share by the curve. The leftover cents go to the months that lost the most, and then to the earlier one. A cancellation's month instead earns just what's unearned and not refunded.
4. A premium of zero or more and its endorsements never add up to less than zero, and a typed refund never takes a net premium below zero.
5. A negating phrase that isn't denied, in the same clause as a seasonal phrase, always makes the policy uniform, however long the seasonal phrase is. That holds even if another curve is set by hand. A denied one overrides nothing, and isn't a match.
6. Unless rule 5 overrides it, a policy earns by the curve that's set for it by hand. That curve is `uniform` or in the curves file, and has weight in the policy's term, or the run stops. A policy with no such curve, whose text matches no phrase, is uniform.
7. A policy with a curve of its own is listed for review exactly when it doesn't earn by that curve. Any other is listed exactly when no phrase matched, its chosen curve has no weight or little weight in its term, or a phrase disagrees with its longest match. A policy is listed once at most, and being listed never changes a cent that it earns.
8. One policy never changes another's curve, earnings or place on the review list.
9. A change never alters a curve, a phrase, a reason or the review table, nor a cent that's written, earned or held in reserve for a month before its own.
10. The totals count every policy's cents once, under its own line of business and in the right month.
11. For every line and month, opening plus written less earned is closing, and closing is zero once all the line's policies have ended.
12. The report is the same however the changes are split among files.
13. A report never quietly leaves something out. Every file that's named is used, or the run stops and says why, as it does for any mistake in an input.

## Other rules that a user would notice
### Matching phrases
- Plurals aren't guessed, so "boat" doesn't match "boats". List both.
- A hyphen, an en dash (–) or a full stop that doesn't end a sentence counts as a space, both in a phrase and in a denial. So "leased or not - year-round" is denied, and "not part-time year-round" isn't. A phrase doesn't match across any other punctuation, and a long dash (—) parts words as a comma does.
- A phrase's length is in characters, counting one space between words and one on each side of a symbol. So "snow/ice" is as long as "snow / ice".
- A risk phrase may choose `uniform`, which keeps ordinary risks off the review list. It competes by length like any other, but isn't seasonal, so a negating phrase beside it overrides nothing.
- A negating phrase that isn't denied is a match even with no risk phrase. The policy's reason is then `negating phrase alone`.
- If several clauses have an override, the first is reported, with its longest seasonal phrase. Of several negating phrases that aren't denied, the one that ends first is reported, or the longer of two that end together.
- Curves with different names are different, so their phrases disagree even if the weights are the same.

### Where a clause ends
- `.`, `…`, `!` and `?` end a sentence, but never before a comma or a colon. `!)` and `?)` end one only before a capitalized word. That's a capital with a lower-case letter or a space right after it, as in "Office" and "A clerk", but not "GM", "V8" or "O'Brien". A line break isn't a space there.
- A full stop doesn't end a sentence if a letter or a digit comes right after it, in "No. 12", or after an abbreviation that leads into a name, such as St., Mr., ft. or e.g. After other abbreviations, such as Inc., hp. or etc., it ends one only before a capitalized word. Both lists are at the top of src/sentences.stet.
- A line break is any that Unicode has, including the vertical tab that word processors use. That holds in the guess at a stray quote too, where a tab or a no-break space counts as a space.

### Reading the files
- Blank rows are skipped, even above the header. Headings may come in any order and any case, but one that's used may appear only once.
- Names of curves and lines, and policy ids, are compared exactly, apart from the spaces around them. A curve's name may appear only once in its file.
- A phrase may be listed twice only with the same meaning, and has to be one clause.
- A policy's own curve is checked even where an override keeps it from being used. Its weight is judged over the original term, whatever is canceled later.
- An amount with a fraction of a cent is refused, and not rounded. So is one with a comma.
- A term has to end by the year 9999, and the premiums of all the policies and changes, without their signs, can't add up to more than 92,233,720,368,547,758.07. A refund that's left empty doesn't count toward that.
- Three mistakes are named only once every row of every changes file has been read without another. An endorsement that's later than its cancellation comes first, then endorsements that take a premium below zero, and then a refund that's too large. Of several of one kind, the one whose line was read first is named.

### The report
- The uniform curve gives January, April, July and October 834 basis points, and the other months 833. So a premium of 1,200.00 earns 100.08 or 99.96 a month.
- Totals are reported by line and then year.
- With no policies, the reserve in the text report has just "All lines", at zero.
- In CSV output, a cell that a spreadsheet would run as a formula gets a `'` before it. A row with a semicolon or a negative amount is all in quotes.
