# Notes

## Open questions
None.

## Rules that must always hold
1. Recovered and discarded weights add up exactly to the package's weight, in each district and in the
   country's averages.
2. Parts travel together until a stage breaks their attachment.
3. A material never counts as recovered in a district that doesn't collect it, or from a stream that
   the package spoils.
4. A package never gets a grade whose threshold it misses, even by a milligram. Where it spoils a
   stream, it gets none better than the association allows for that, and elsewhere it's never marked down.
5. Every loss names a part that's responsible for it.
6. A part is only said to contaminate a stream that gets too much of its material. One of which nothing
   shows is never blamed for a test of looks, which is what an optical sorter makes.
7. A member who makes a suggested substitution, or carries out a plan, has a design that's accepted, and
   gets just the grades that were promised. A plan lowers none.
8. Nothing suggests changing a fixed part's material, or leaving out a part that isn't optional.
9. No allowed plan brings more districts to the aim than the one given, or as many with fewer changes.
10. The country's summary counts every district and its people once, under the grade that the package
    gets there. Populations count for nothing else.
11. Adding, moving or removing a service that goes straight to `"discard"` changes no grade, recovered
    weight, blame, substitution or plan.
12. Giving each of a stage's routes a stage of its own, in the same order, changes nothing in the blame
    but the stages' names.

## Other rules
Sorting and streams:
- Nobody takes a package apart at home, so sorting by hand is a stage.
- A part is never split: all of it is recovered, or none. A wanted part is recovered even if a tolerated
  one is still attached to it, and the tolerated one is discarded.
- Each tolerated material has its own limit, as a share of what this one package sends to the stream.
  That's stricter than a plant, where other packages dilute it. So a contaminant spoils its stream, and
  can hold a grade down, even if it gets there alone.
- A covering part hides as much of the other as its own surface, while they're in the same piece.
- A tie for the material that shows most goes to the heavier. A tie in weight goes to the name that
  sorts first.

Blame:
- Every unwanted part of a chain that ties a contaminant to a wanted part is blamed for holding it on.
- The parts that tip any test but one of looks are those that would get the piece's answer on their own.
  Whatever the test, the lost part may be one of those that tip it.
- A part is blamed at the stage of the test that it tips. One that tips two tests of a stage is listed
  once for that stage, with all that it loses there.
- Several parts can be blamed for one loss, so the blamed weights may overlap.

Substitutions and plans:
- A replacement part weighs the same as the one that it replaces, so a grade never rises just because
  a part got lighter.
- An attachment that's listed twice, with either part first, is one attachment. A change to it is
  offered once, and changes every listing.
- Substitutions are ordered by most districts raised, then fewest lowered, then most weight recovered
  in those that are raised.
- A plan's changes are made all at once. So if two parts are attached in two ways, and a plan turns the
  first method into the second, a change to the second doesn't also change the first.
- A plan may leave out a part that links two others, if they're still joined through other parts.

Input and output:
- Unknown fields and names are refused, and so are numbers with too many decimal places, and parts that
  cover each other, directly or in a ring.
- Two parts, stages, districts or grades can't have names that differ only in case. An aim has to be
  spelled just as it is on the scale.
- A population is written in plain digits, or left out. So `2500.0`, `1e8` and `null` are refused. Where
  only some districts have one, the message names the first that has none.
- A plan's design has `fixed` and `optional` only where they're true.
- Printed percentages are rounded down.
