# Notes

## Open questions
None.

## Rules that must always hold
1. Recovered and discarded weights add up exactly to the package's weight, in each district and in the
   country's averages.
2. Parts travel together until a stage breaks their attachment.
3. A material never counts as recovered in a district that doesn't collect it.
4. Nothing counts as recovered from a stream that the package spoils.
5. A package never gets a grade whose threshold it misses, even by a milligram.
6. Every loss names a part that's responsible for it.
7. A member who makes a suggested substitution gets the grade that was promised.
8. A part is only said to contaminate a stream that gets too much of its material.
9. Where a package spoils a stream, it never gets a better grade than the association allows for that,
   and no package is marked down where it spoils none.
10. A part of which nothing shows is never blamed for what an optical sorter sees, which is a test
    of looks.
11. A member who carries out a plan has a design that's accepted, and gets just the grades that were
    promised, none lower than before.
12. Nothing suggests changing a fixed part's material, or leaving out a part that isn't optional.
13. No allowed plan brings more districts to the aim than the one given, or as many with fewer changes.
14. The country's summary counts every district and its people once, under the grade that the package
    gets there.
15. Populations change no district's result, no substitution and no plan.
16. Adding, moving or removing a service that goes straight to `"discard"` changes no grade, recovered
    weight, blame, substitution or plan.
17. Giving each of a stage's routes a stage of its own, in the same order, changes nothing in the blame
    but the stages' names.

## Other rules
- The association's stages, limits, services and grade scale are all input. Those in example/ are
  made up, and shouldn't be used to advise anyone.
- Nobody takes a package apart at home. Each piece goes whole to one service, as README.md says.
  Sorting by hand is a stage.
- A district collects a material if any of its services takes it to a stage or a stream, even one that
  the part didn't take.
- A part is never split: all of it is recovered, or none.
- A wanted part that's still attached to a tolerated one is recovered. The tolerated one is discarded.
- Contamination is judged on one package: a contaminant's share is taken of what this package sends
  to the stream. That is stricter than a plant, where other packages dilute it.
- A contaminant spoils its stream, and so can hold a grade down, even if it gets there alone.
- Each tolerated material has its own limit, and exactly the limit is allowed.
- A 50 mm part doesn't fall through a 50 mm screen.
- A tie for the material that shows most goes to the heavier. A tie in weight goes to the name that
  sorts first.
- A covering part hides as much of the other as its own surface, while they're in the same piece.
  Parts that cover each other, directly or in a ring, are refused.
- A spoiled stream is blamed on its contaminants, and on any unwanted part, such as glue, that still
  ties one to a wanted part, alone or as one of a chain.
- A part that's sorted the wrong way is blamed on the parts that tipped the test that counts, at that
  test's stage. It's the last that the piece was put to, of those from which the part, going on alone,
  would still have been recovered. If there's none, it answers for itself.
- A part that isn't of its piece's main material also answers for itself if the parts that are, without
  the others, get the whole piece's answer to the test that counts. Otherwise the parts that tipped it
  are picked as for a lost part of the main material, so the lost part may be one of them.
- A part that tips two tests of one stage is listed once for that stage, with all that it loses there.
- A piece's body is told by weight, and not by role. So a 9 g steel cap is blamed for pulling a 10 g
  PET bottle into the scrap, but with a 12 g cap the bottle is the misfit, and answers for itself.
- The parts that tip a test of looks are in README.md. For any other test, they're those that would
  get the piece's answer on their own.
- A piece that's left behind or discarded whole is blamed as its heaviest part of the main material is.
- Several parts can be blamed for one loss, so the blamed weights may overlap.
- A substitution changes one part's material, or one attachment's method. It's suggested if it raises
  the grade in any district, and lists those where it lowers it. It never changes a fixed part's
  material, and never leaves a part out.
- A replacement part weighs the same as the one that it replaces, so a grade never rises just because
  a part got lighter.
- An attachment that's listed twice, with either part first, is one attachment. A substitution for it
  is suggested once, and changes every listing.
- Substitutions are ordered by most districts raised, then fewest lowered, then most weight recovered
  in those that are raised.
- A plan's changes all refer to the design as given. So if two parts are attached in two ways, and a
  plan turns the first method into the second, a change to the second doesn't also change the first.
- Parts count as joined through other parts. A plan may leave out one that links two others, if
  they're still joined some other way.
- A plan's design has `fixed` and `optional` only where they're true.
- An aim has to be spelled just as it is on the scale.
- A population is written in plain digits, or left out. So `2500.0`, `1e8` and `null` are refused.
- Where only some districts have a population, the message names the first that has none.
- Printed percentages are rounded down.
- Unknown fields and names are refused, and so are numbers with too many decimal places. Two parts,
  stages, districts or grades can't have names that differ only in case.
