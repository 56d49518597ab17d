# Notes

## Open questions
- **Whose chmod?** SPEC.md doesn't say, and they differ. This follows GNU chmod, which is what
  deployment scripts on Linux run. Two differences matter:
  - "Already have an execute bit" is judged when the X is reached, after the clauses before it. So
    `a-x,a+X` leaves a file without execute. BSD and macOS look at the mode from before the whole
    expression, so a collapsed expression with an X may act differently there.
  - A directory keeps set-user-ID and set-group-ID under `755` or `g=rx`. It loses them only to
    `g-s` and the like, to five digits (`00755`) or to an operator with digits (`=755`).
- **Equivalent under which creation mask?** Under the one that's given. If none is given, under all
  512, since the script may run on a machine with any of them.

## Rules that must always hold
1. A capital X grants execute only to directories and to files that already have an execute bit.
2. All 4,096 modes survive the trip between octal and listing form.
3. A collapsed expression has the same effect as the chain it replaces.
4. A collapsed expression has no useless clause left in it.
5. The mode that I'm shown after a change is the one that chmod would leave.
6. A change never touches a class that it doesn't name, nor grants what the creation mask holds back
   when it names none.
7. My real files are never touched.
