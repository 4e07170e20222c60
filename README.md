# Where This Truck Dumps

An ore blending game for the terminal. SPEC.md describes it.
