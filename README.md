# ant_colony
A Stet package for ant colony optimization. SPEC.md says what it's for.
