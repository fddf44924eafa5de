# seasonal

Gives each written policy a seasonal earning curve, chosen from its coverage description, and spreads its premium over its months.
