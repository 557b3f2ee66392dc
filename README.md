# Car body sorting lanes

A simulated bank of one-way lanes between a paint shop and an assembly line, which factory software
drives over TCP. SPEC.md says what it's for.
