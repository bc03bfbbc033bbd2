# photons
A Stet package that records a fog simulation's scatter, absorb and reflect events compactly. SPEC.md describes it.
