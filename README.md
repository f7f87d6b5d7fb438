# matchers
Matchers for records, variants, collections and text, which combine by Boolean logic and point to the part responsible for each failure. SPEC.md says what's to be built.
