# Notes

## Open questions about the spec
- **Should the uniform curve earn exactly a twelfth each month?** Its weights have to be basis points that sum to 10,000, so January, April, July and October get 834 and the rest 833. A premium of 1,200.00 earns 100.08 or 99.96 a month, and 300.00 in any three months running.
- **What is a clause?** Here it ends at a semicolon, a line break or the end of a sentence, and not at a comma. So "Boat, not seasonal" is uniform, and "Boat. Not seasonal." gets the boat curve.
- **Does an override in one clause beat a seasonal match in another?** Here it does, since the spec says that "the policy then gets the uniform curve". So "Boat, year-round; snow plowing" is uniform.
- **Should "not year-round" negate?** It holds the negating phrase "year-round", which the spec says beats any longer match. So "Snow plowing, not year-round" is uniform, which is probably not what the underwriter meant.
- **What does a policy earn if its curve has no weight in its term,** as with snow plowing from June to August? Here it gets the uniform curve, and is listed for review.
- **Are part months prorated?** Not here. Each policy month earns in the calendar month in which it begins, so a year from 31 March earns from March to February.

## Rules that must always hold
1. No curve is used unless its twelve weights sum to exactly 10,000 basis points.
2. What a policy earns adds up to its written premium, to the cent.
3. A policy earns only in its own months, and each month is within a cent of its share by the curve.
4. A negating phrase in the same clause as a seasonal phrase makes the policy uniform, however long the seasonal phrase is.
5. A policy whose text matches no phrase is uniform, and is always listed for review.
6. The totals count every policy's cents once, under its own line of business and in the right month.
7. A mistake in an input stops the run and is named. I never get a report that quietly leaves something out.
