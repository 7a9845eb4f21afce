# recurrent
Infinite sequences that are defined by linear recurrences, as values. SPEC.md says what it's to do.
