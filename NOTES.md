# Notes

## Open questions
- **The real tables weren't given.** The association's stages, limits, services and grade scale are
  all input. Those in example/ are made up for illustration, and shouldn't be used to advise anyone.
- **Is contamination judged on one package, or on a whole bale?** Here it's one package: a
  contaminant's share is taken of what this package sends to the stream. That is stricter than a
  plant, where other packages dilute it.
- **What does a replacement part weigh?** Here, the same as the part that it replaces, so that a
  grade never rises just because a part got lighter.

## Rules that must always hold
1. Recovered and discarded weights add up exactly to the package's weight.
2. Parts travel together until a stage breaks their attachment.
3. A material never counts as recovered in a district that doesn't collect it.
4. Nothing counts as recovered from a stream that the package spoils.
5. A package never gets a grade whose threshold it misses, even by a milligram.
6. Every loss names a part that's responsible for it.
7. A member who makes a suggested substitution gets the grade that was promised.
