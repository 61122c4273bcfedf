# strokecoach

A Stet package that compares handwritten Japanese characters with a teacher's models, stroke by
stroke. It's being built: SPEC.md says what it will do, and NOTES.md has its rules.
