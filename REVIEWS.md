# Reviews

Nothing here is still open. Each review describes the program at the commit that it names. The bug has
since been fixed, and the owner has settled every question: the rubbish truck and the pump's spring were
faults, and are fixed too. The others stay as the program has them, as rules or limits in README.md and
NOTES.md.

## 2027-01-09, second review, of c42012f

**One bug found.** A part is given as name (role, material, grams, size in mm, surface in cm²).

### Bug, since fixed: at a stage with several routes, the wrong part can take all the blame

**Input.** Take the example's rules, and have the optical sorter throw out any PVC among the pieces that
it doesn't recognise, and wash the others. That is, add `{"when": {"contains": ["PVC"]}, "to": "discard"}`
as its last route, and make its `otherwise` `{"stage": "PET wash"}`. The design is bottle (body, PET, 28,
90, 850), sleeve (label, paper, 1, 90, 600, covers the bottle) and seal (liner, PVC, 0.2, 26, 0). The
sleeve joins the bottle by shrink fit, and the seal joins it by bond.

**Right answer.** In Ñuñoa, the seal is named for sending the piece the wrong way. SPEC.md promises "the
parts responsible for losses", and NOTES.md blames "the parts that tipped the test". The test that
discards this piece is the one for PVC. Without the seal, the package gets an A (28 g), sleeve and all.
Without the sleeve, it still gets an F (0 g).

**What it did.** It gives F, and blames only the sleeve, in the report and in the JSON. A member who
drops the sleeve gains nothing.

    Responsible:
      sleeve sends its piece the wrong way at optical sorter, losing 29.2 g (bottle, sleeve, seal)

Give the PVC test a stage of its own, just after the sorter, and every piece ends as before, but only
the seal is blamed. Grades, weights and the suggested HDPE seal are right either way.

It also happens with other tests. In the example's rules, give the bale breaker two routes instead:
`smaller_than` 50 to the PET wash, and then `contains` steel to the steel scrap. Screw cap (cap, PET, 2,
30, 20) to that bottle, and bond spring (liner, steel, 0.5, 8, 0) to the cap. The spring pulls both into
the scrap, but Ñuñoa has "bottle sends its piece the wrong way at bale breaker, losing 2 g (cap)".

### What else was tried

- 30,000 generated designs, on the example's rules and on generated ones, against a new model. Each
  part's service, stages and fate, the contaminations and the blame matched, and so did each district's
  first line in the report. The model copied the program's choice of test to blame, so it missed the bug.
- Shuffling those designs' parts, attachments and districts changed no grade, fate or blame.
- Ten everyday packages, read by hand. Names with line breaks, escapes and wide letters, grades that look
  alike, two tests in one route, nulls and huge numbers. Each was read rightly, or refused with a message.
- In 346 districts, a box of tea bags with 401 parts took 18 s, and a chain of 200 parts took 6 s.

### Put to the owner, and since settled

These follow README.md or NOTES.md, and add to the six in the review below. They use the example's rules.

1. **A sleeve that's said to cover a small band hides no bottle.** Shrink band (label, paper, 0.1, 20, 10)
   and sleeve (label, paper, 1, 90, 800) onto the bottle above. If the sleeve covers the bottle, Ñuñoa
   gives F. If it covers the band, as it also does, Ñuñoa gives A with no warning. That a part covers one
   other was decided earlier. Should a part that's larger than the one it covers get a warning?
2. **A pump is blamed for a loss that its spring causes.** Screw pump (cap, PP, 15, 60, 60) to the bottle,
   and Ñuñoa recovers all 43 g. Bond the spring above to the pump, and it recovers none. The spring is
   blamed for just the bottle's 28 g, and "pump isn't recovered, losing 15 g", since PP isn't the piece's
   main material. Should the spring answer for both?
3. **Rules that offer many materials make a plan slow.** Let every role offer all ten materials. With a
   plan of three changes, ten parts in 346 districts that all differ took 19 s in four pieces, and 55 s
   all loose, against the ten seconds that were asked for. In districts of three kinds, either took 1 s.

## 2027-01-09, of 3b65fe7

**No bug found.**

### What was tried

- About 20,000 generated designs through the built command, on the example's rules and on generated
  ones, with many ties. Grades, weights, substitutions and their order, plans and the country's
  recovered average all matched a model written for this review. Populations changed nothing else.
- 12,000 bottles and tubs, looking for parts that a substitution changes but the report doesn't name.
  Those that were read follow the rules in NOTES.md.
- Files that are empty, cut short, doubled, piped, in Latin-1 or UTF-16, or have a byte-order mark or a
  repeated key. Odd numbers, populations, names and options, and a full disk. Each was read rightly, or
  refused with a message.
- README.md's library sample, from a caller of its own.
- 346 districts, with up to 193 parts. A plan for ten parts took 3 s with all of them loose. The worst
  that could be contrived took 10.6 s, against the ten that were asked for: seven parts that are each
  attached to all the others, in districts that all differ.

### Put to the owner, and since settled

Each of these follows README.md or NOTES.md, but could hurt a user. They use the example's rules, and
the worst comes first. A part is given as name (material, grams, size in mm, surface in cm²).

1. **Listing a rubbish truck raises a grade.** The example bottle with wash-off glue gets a B in
   Valdivia (28 g), which doesn't collect its PP cap. Give Valdivia a last service that collects every
   material and sends it to `"discard"`. The cap now counts as recovered, and the bottle gets an A
   (30.2 g). With that service listed first, it gets an F (0 g). Neither gives a warning. Should a
   service that only discards count as collecting a material?
2. **A forgotten attachment can still flatter a grade.** Take bottle (PET, 28, 90, 850), cap (PP, 1.1,
   28, 20) on a screw thread, and liner (PVC, 0.2, 26, 0) bonded to the cap. Ñuñoa and Valdivia give C.
   Forget the liner's attachment, and both give A with no warning, since only a part with `covers` has
   to be joined. Should a loose part with no outer surface be refused too?
3. **A multipack gets no advice, and can wait minutes for that.** Six of the example bottle in one design
   get F everywhere, no substitution, and a plan of no changes with `--aim B --max-changes 4`. Wash-off
   glue on all six gives A in Ñuñoa and B in Valdivia, but counts as six changes. For 24 in a film (97
   parts, in 346 districts of the example's three kinds), the same empty plan took 19 s with three
   changes, and about nine minutes with four. Should like parts change together, as one change?
4. **A sleeve that causes a loss isn't named if the bottle is light.** Take bottle (PET, 10, 90, 300),
   pump (PP, 9, 30, 20) on a screw thread, and sleeve (PP, 2, 60, 260), which is shrunk on and covers the
   bottle. In Ñuñoa the sleeve sends the bottle to the wrong wash, but the only blame is "bottle isn't
   recovered, losing 10 g", since the PP weighs more. Perforating the sleeve is still suggested, and
   raises C to A. This comes of the earlier decision that a piece's body is told by weight.
5. **Front and back labels that hide a tub together aren't named for it.** Take tub (PET, 15, 100, 200),
   lid (PP, 5, 100, 150) on a screw thread, and two labels (paper, 0.5, 60, 60) that are shrunk on and
   cover the tub. In Ñuñoa only the lid is blamed for losing the tub. This was decided earlier too.
6. **One of the country's averages can round a half down.** A tray (PET, 20.001, 100, 200), with one
   person each in Ñuñoa and Putre and no other district, averages 10.001 g recovered and 10 g discarded.
   The ticket's rounding gives 10.001 g for both, which breaks SPEC.md's exact sum. This was the open
   question in NOTES.md.
