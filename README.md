# fanout
Copies a tree to many drives at once. SPEC.md describes it, and NOTES.md has its rules.
