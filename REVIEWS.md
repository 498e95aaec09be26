# Reviews

## 2027-01-09, of 3b65fe7

**No bug found.**

### What was tried

- About 20,000 generated designs through the built command, on the example's rules and on generated
  ones, with many ties. Grades, weights, substitutions and their order, plans and the country's
  recovered average all matched a model written for this review. Populations changed nothing else.
- 12,000 bottles and tubs, looking for parts that a substitution changes but the report doesn't name.
  Those that were read follow the rules in NOTES.md.
- Files that are empty, cut short, doubled, piped, in Latin-1 or UTF-16, or have a byte-order mark or a
  repeated key. Odd numbers, populations, names and options, and a full disk. Each was read rightly, or
  refused with a message.
- README.md's library sample, from a caller of its own.
- 346 districts, with up to 193 parts. A plan for ten parts took 3 s with all of them loose. The worst
  that could be contrived took 10.6 s, against the ten that were asked for: seven parts that are each
  attached to all the others, in districts that all differ.

### For the owner to decide

Each of these follows README.md or NOTES.md, but could hurt a user. They use the example's rules, and
the worst comes first. A part is given as name (material, grams, size in mm, surface in cm²).

1. **Listing a rubbish truck raises a grade.** The example bottle with wash-off glue gets a B in
   Valdivia (28 g), which doesn't collect its PP cap. Give Valdivia a last service that collects every
   material and sends it to `"discard"`. The cap now counts as recovered, and the bottle gets an A
   (30.2 g). With that service listed first, it gets an F (0 g). Neither gives a warning. Should a
   service that only discards count as collecting a material?
2. **A forgotten attachment can still flatter a grade.** Take bottle (PET, 28, 90, 850), cap (PP, 1.1,
   28, 20) on a screw thread, and liner (PVC, 0.2, 26, 0) bonded to the cap. Ñuñoa and Valdivia give C.
   Forget the liner's attachment, and both give A with no warning, since only a part with `covers` has
   to be joined. Should a loose part with no outer surface be refused too?
3. **A multipack gets no advice, and can wait minutes for that.** Six of the example bottle in one design
   get F everywhere, no substitution, and a plan of no changes with `--aim B --max-changes 4`. Wash-off
   glue on all six gives A in Ñuñoa and B in Valdivia, but counts as six changes. For 24 in a film (97
   parts, in 346 districts of the example's three kinds), the same empty plan took 19 s with three
   changes, and about nine minutes with four. Should like parts change together, as one change?
4. **A sleeve that causes a loss isn't named if the bottle is light.** Take bottle (PET, 10, 90, 300),
   pump (PP, 9, 30, 20) on a screw thread, and sleeve (PP, 2, 60, 260), which is shrunk on and covers the
   bottle. In Ñuñoa the sleeve sends the bottle to the wrong wash, but the only blame is "bottle isn't
   recovered, losing 10 g", since the PP weighs more. Perforating the sleeve is still suggested, and
   raises C to A. This comes of the earlier decision that a piece's body is told by weight.
5. **Front and back labels that hide a tub together aren't named for it.** Take tub (PET, 15, 100, 200),
   lid (PP, 5, 100, 150) on a screw thread, and two labels (paper, 0.5, 60, 60) that are shrunk on and
   cover the tub. In Ñuñoa only the lid is blamed for losing the tub. This was decided earlier too.
6. **One of the country's averages can round a half down.** A tray (PET, 20.001, 100, 200), with one
   person each in Ñuñoa and Putre and no other district, averages 10.001 g recovered and 10 g discarded.
   The ticket's rounding gives 10.001 g for both, which breaks SPEC.md's exact sum. This is the open
   question in NOTES.md.
