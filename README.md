# Dataset swap

An HTTP drop box for one statistics class, which passes each team's dataset to classmates for
checking. SPEC.md describes it, and NOTES.md has its rules.
