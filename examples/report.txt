Policies
policy  line       premium  curve    phrase        reason
M-101   Marine     1850.00  boat     boat          longest match
M-102   Marine     2400.00  uniform  year-round    overrides winter boat storage
L-201   Liability   990.55  snow     snow plowing  longest match
L-202   Liability   640.00  uniform                no phrase matched

Earned by line of business
line       year     jan     feb     mar     apr     may     jun     jul     aug     sep     oct     nov     dec    total
Liability  2027  510.56  434.29  205.70   53.38   53.31   53.31   53.38   53.31   53.31   53.38   53.31   53.31  1630.55
Marine     2027  200.16  199.92  236.92  311.16  458.92  569.92  607.16  569.92  403.42  274.16  218.42  199.92  4250.00
All lines  2027  710.72  634.21  442.62  364.54  512.23  623.23  660.54  623.23  456.73  327.54  271.73  253.23  5880.55

For review
policy  reason                 description
L-201   also matches all year  Snow plowing for driveways. Office is open all year.
L-202   no phrase matched      Corner bakery
