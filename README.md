# Argyle From Dyed Yarn

Finds the row widths at which a repeating multicolored yarn falls into diamonds.
