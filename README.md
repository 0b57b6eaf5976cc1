# Manager bonuses after restatement

A library that reopens hotel managers' bonuses when results are restated, with a small command that
drives it. SPEC.md says what it's for, and NOTES.md has its rules.
