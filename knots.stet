// Finds out how closed loops in space are tangled.

pub module
