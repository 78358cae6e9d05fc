# knots

A Stet package that finds out how closed loops in space are tangled. SPEC.md says what it's for.
