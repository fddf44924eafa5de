Policies
policy  line       premium  curve    phrase        reason
M-101   Marine     1850.00  boat     boat          longest match
M-102   Marine     2400.00  uniform  year-round    overrides winter boat storage
L-201   Liability   990.55  snow     snow plowing  longest match
L-202   Liability   640.00  uniform                no phrase matched

For review
policy  reason             description
L-202   no phrase matched  Corner bakery
