# Packaging Recyclability Grades

This program tells a member of a packaging recovery association whether a package can be recycled in
each district, and what to change if it can't. It follows the package's parts through the district's
collection, sorting and washing. It then gives a grade, names the parts that are responsible for what's
lost, and suggests substitutions that would raise the grade. It's a library, with a small command.

It reads two files. The association writes the *rules*, which describe its districts and sorting plants,
and a member writes the *design* of a package. **The rules in example/ are made up, and shouldn't be
used to advise anyone.**

## A first design

A design lists a package's parts, and says how they're attached. This is
[example/bottle.json](example/bottle.json), a PET bottle with a screw cap and a paper label that's glued on:

```json
{
  "name": "Water bottle, 1.5 L",
  "parts": [
    {"name": "bottle", "role": "body", "material": "PET", "grams": 28, "size_mm": 90, "surface_cm2": 850},
    {"name": "cap", "role": "cap", "material": "PP", "grams": 2.2, "size_mm": 30, "surface_cm2": 20},
    {"name": "label", "role": "label", "material": "paper", "grams": 1.1, "size_mm": 60, "surface_cm2": 170, "covers": "bottle"},
    {"name": "glue", "role": "glue", "material": "hot melt", "grams": 0.1, "size_mm": 10, "surface_cm2": 0}
  ],
  "attachments": [
    {"part": "cap", "to": "bottle", "method": "screw thread"},
    {"part": "label", "to": "glue", "method": "bond"},
    {"part": "glue", "to": "bottle", "method": "bond"}
  ]
}
```

Run `stet build` in this folder to build the command, and then give it the rules and the design. The
report has a section for each district, and this is the first:

```console
$ tmp/main example/rules.json example/bottle.json | head -n 14
Water bottle, 1.5 L: 31.4 g

Ñuñoa: grade F, 2.2 g recovered (7.00%), 29.2 g discarded
  bottle  PET        28 g  lost: PET flake is spoiled
  cap     PP        2.2 g  recovered in polyolefin flake
  label   paper     1.1 g  lost: ends up in PET flake, which doesn't recover it
  glue    hot melt  0.1 g  lost: ends up in PET flake, which doesn't recover it
  Contamination:
    PET flake gets 1.1 g of paper in 29.2 g, and tolerates none
  Responsible:
    label contaminates PET flake, losing 28 g (bottle)
    glue keeps a contaminant attached in PET flake, losing 28 g (bottle)
    label isn't recovered, losing 1.1 g
    glue isn't recovered, losing 0.1 g
```

Parts that are still attached to each other travel as one *piece*, and the material that weighs most in
a piece is its *main material*. A piece goes through *stages*, such as a magnet or a wash, which may
break it up. Each part is then either lost on the way, or reaches a *stream* of sorted material, such as
PET flake. Too much of the wrong material *spoils* a stream, and nothing is recovered from it.

Here the wash takes the cap off, and the cap is recovered. But the glue holds, so the paper follows the
bottle into the PET flake and spoils it. The report ends with what would help:

```console
$ tmp/main example/rules.json example/bottle.json | tail -n 4
Single substitutions that raise a grade:
  Use wash-off glue for glue, instead of hot melt:
    raises Ñuñoa from F to A (96.17%)
    raises Valdivia from F to B (89.17%)
```

The whole report is in [example/bottle.txt](example/bottle.txt). Add `--json` to get it as JSON, with
the stages that each part went through.

The command exits with 0 whatever the grade. It exits with 1 for a mistake in a file, 2 for a wrong
command line or a file that can't be read, and 3 if the output was lost.

## Describing your own package

Each of the `parts` has these fields. The rules list the roles, materials and methods that you can use.

| Field | What it holds |
|-|-|
| `name` | A name that no other part has |
| `role` | The kind of part, which decides the materials that may be suggested for it |
| `material` | What it's made of |
| `grams` | Its weight, to the milligram |
| `size_mm` | Its size. It falls through any hole that's larger |
| `surface_cm2` | Its outer surface, including any that other parts cover |
| `covers` | Optional: the part that it hides, as a label hides a bottle |
| `fixed` | Optional: if it's `true`, the part keeps its material in every substitution and plan, though its attachments may change |
| `optional` | Optional: if it's `true`, a plan may leave the part out, even if it's fixed |

Each of the `attachments` joins a `part` `to` another by a `method`. Describe glue as a part that's
attached to both sides, so that it can dissolve, contaminate and be substituted.

Covering a part doesn't attach to it, and the design is refused unless the two are joined, directly or
through other parts. So leave `covers` out for a loose carton.

**Two slips can flatter a grade, and neither gets a warning:**
- A part hides only the one that it's said to cover. So a sleeve should name the bottle, and not a band
  that it also lies over, or it hides none of the bottle. A multipack's film hides just one bottle.
- A part with no attachment is loose, even if nothing of it shows. If a liner's bond is forgotten, the
  liner is sorted apart from its cap, and may spoil nothing.

## Reading the report

### Grades

A package gets the best grade whose threshold its recovered weight reaches. The rules may also set the
best grade that it can get in a district where it spoils a stream. Where that lowers a grade, the report
gives the grade that the weight earned, and every part that's in a stream which gets too much of its
material:

```console
$ tmp/main example/rules.json example/lined-bottle.json | head -n 4
Bottle with a lined cap: 29.3 g

Ñuñoa: grade C, 28 g recovered (95.56%), 1.3 g discarded
  Held down from A, for spoiling a stream, by liner
```

In JSON and in the library's result, that district has `"held_down": {"from": "A", "by": ["liner"]}`.

### The parts that are responsible

A part that's lost to a spoiled stream is blamed on the stream's contaminants, and on any unwanted part,
such as glue, that still ties one of them to a wanted part.

A stage sorts a piece by putting it to tests, such as whether it floats. A part that goes the wrong way
is blamed on the parts that tipped one test: the last that its piece was put to, of those from which the
part would still have been recovered alone. If there's no such test, the part answers for itself.

A piece's *body* is all its parts of the main material. A lost part that isn't of the body also answers
for itself if the body alone would have got the same answer as the whole piece. So a steel spring answers
for both a pump and its bottle, but nothing else is blamed for a PET cap that's carried off by an HDPE
jug. A body is told by weight, and not by role, so a PET bottle whose PP pump and sleeve outweigh it is
the misfit. And if a piece is left behind or discarded whole, all of it is blamed as the heaviest part of
its body is.

An optical sorter tests what a piece looks like. A part tips that test if something of it shows, and
either:
- it's of the material that shows most, or
- it isn't of the piece's main material, which would show most if this part's surface alone were 0.

So labels that only matter together, and aren't of the material that shows most, aren't named.

### Substitutions

A substitution changes one part's material, or one attachment's method, to another that the rules offer.
It's suggested if it raises the grade in any district, and the report also lists the districts where it
lowers the grade.

## Planning for a grade

Sometimes no single substitution is enough. `--aim GRADE` adds a plan of up to three changes to the end
of the report, and `--max-changes N` sets that limit, from 1 to 4.

```console
$ tmp/main example/rules.json example/sleeved-bottle.json --aim B | tail -n 10
Plan to reach B:
  Changes, for a package of 22 g:
    Use PP for sleeve, instead of PVC
    Attach sleeve to bottle by perforated shrink fit, instead of shrink fit
  Districts at B or better: 0 of 3 before, 2 of 3 after
  Raises:
    Ñuñoa from F to A (100.00%)
    Valdivia from F to B (81.81%)
  Still short:
    Putre
```

A change is a substitution that the rules offer for the design as given, or leaving out an optional
part with its attachments. Each part and attachment changes once at most. Afterwards some part has to
remain, remaining parts that were joined must still be joined, and none may cover a part that's gone.
Like parts in a multipack change one at a time. So new glue on six bottles is six changes, and such a
pack may get no substitution and no plan, where one of its bottles would.

Of the plans that lower no district's grade, the one given has, in turn:

1. the most districts at the aim or better,
2. the fewest changes,
3. the least weight discarded, over all districts,
4. the earlier change, where the lists first differ. Changes go by part and then by attachment, in the
   design's order, and then as the rules offer them, with leaving out last.

That may be the plan of no changes, and then the report says why. The JSON's `plan` has:

| Field | What it holds |
|-|-|
| `aim`, `grams` | The grade that was asked for, and the changed package's weight |
| `changes` | Each is like a substitution's `change`, or `{"leave_out": {"part": "liner"}}` |
| `districts` | Every `district`, with its grade `from` and `to`, and its `recovered_grams` |
| `short` | The names of the districts that are still below the aim |
| `design` | The changed design, ready to be saved and assessed |

A grade that isn't on the scale is a wrong command line. So is a limit outside 1 to 4, and so is
`--max-changes` without `--aim`.

## The whole country

If the rules give each district a `population`, the report begins with a summary of the country. These
rules have 250,000 people in Ñuñoa, 170,000 in Valdivia and 2,500 in Putre, and the design is the first
bottle with wash-off glue:

```console
$ tmp/main example/rules-with-populations.json example/washable-bottle.json | head -n 7
Water bottle, 1.5 L: 31.4 g

Whole country, population 422500: on average 29.136 g recovered, 2.264 g discarded
  Grade A: 1 of 3 districts, population 250000
  Grade B: 1 of 3 districts, population 170000
  Grade C: 0 of 3 districts, population 0
  Grade F: 1 of 3 districts, population 2500
```

The JSON and the library's result then have a `country`:

| Field | What it holds |
|-|-|
| `population` | The total |
| `recovered_grams`, `discarded_grams` | The districts' averages, where each counts in proportion to its population |
| `grades` | Every `grade` on the scale, best first, with the number of `districts` that get it and their `population` |

The averages are to the nearest milligram. If both end in exactly a half, the recovered weight goes up
and the discarded weight goes down, so that they still add up to the package's weight. A district that's
held down counts under the grade that it's held down to.

The summary is of the design as given, even with an aim, and the country gets no grade of its own.
Populations change nothing else: to a substitution or a plan, a village counts as much as a city.

## The association's rules

[example/rules.json](example/rules.json) is a whole set of rules. It has these fields:

| Field | What it holds |
|-|-|
| `materials` | Each material's density, in g/mL |
| `roles` | Each kind of part, and the materials that may be suggested for it |
| `methods` | Each way to attach parts, and the methods that may be suggested instead |
| `districts` | Each district's `services`. A service `collects` some materials, and sends them `to` a destination. A district may have a `population`, a whole number from 1 to 100,000,000. Either every district has one, or none does |
| `stages` | A stage `breaks` some methods and `dissolves` some materials. Each piece that's left then takes the first of the `routes` whose test it passes, or goes to `otherwise` |
| `streams` | The materials that each stream `recovers`, and the percentage by weight that it `tolerates` of others. More than that, or any of an unlisted material, spoils it |
| `grades` | The scale, best first. Each starts `from_percent` of the weight recovered, and the last from 0 |
| `best_grade_if_spoiling` | Optional: the name of a grade. In a district where a package spoils any stream, it gets the worse of this grade and the one that its weight earns. Substitutions go by the grades that result |

A destination is `{"stage": NAME}`, `{"stream": NAME}` or `"discard"`, and a stage can only lead to one
that's listed after it.

A piece takes the first service that collects its main material and goes to a stage or a stream. Failing
that, it's discarded at the first that lists the material and goes straight to `"discard"`, such as a
rubbish truck, or else it's left behind.

A part is only recovered if the district collects its material, by any service, even one that the part
didn't take. A rubbish truck never makes a material count as collected, so listing one changes no grade.
**Any other service counts, whatever happens later,** even if its stage discards everything. So send a
truck straight to `"discard"`, and not to a stage for the landfill.

| A route's test | A piece passes if |
|-|-|
| `{"made_of": [MATERIAL…]}` | its main material, the one that weighs most, is listed |
| `{"looks_like": [MATERIAL…]}` | the material that shows the most surface is listed |
| `{"contains": [MATERIAL…]}` | any part's material is listed |
| `{"floats_in": DENSITY}` | the whole piece is less dense than that |
| `{"smaller_than": MM}` | every part is smaller than that |

## Using the library

The library is src/recyclability.stet, and does no input or output. From a module beside it:

```stet
import ./design { Design }
import ./recyclability
import ./rules { Rules }

pub fn grades(rules_json: Str, design_json: Str) -> List<Text> {
  assessment = recyclability.assess(Rules.read(rules_json), Design.read(design_json))
  assessment.districts.map(result => "{result.district}: {result.grade}")
}
```

Each of those calls fails with an `input.Invalid` that says where the mistake is. To skip JSON, build
a `Design` yourself, and pass a `Tables` to `Rules.new`.

For a plan, call `assess(rules, design, planning.Aim { grade: "B", max_changes: 2 })`, and read the
result's `plan`. A grade that isn't on the scale, or a limit outside 1 to 4, fails with `input.Invalid` too.

## How long it takes

Every substitution is tried in every district, so the time grows with the square of the number of parts.
For 346 districts and the example's materials, 48 parts take about a second, and 200 take from six to
fifteen seconds, depending on the machine.

A plan tries every combination of changes, on all cores. With C changes on offer and a limit of N, that's
about C^N / N! packages, and each takes time in proportion to its parts and the districts. So twice the
parts take about 16 times as long with three changes, and a fourth change takes about C / 4 times as long
as three. Districts that send a package's pieces to the same places share most of the work, and no longer
plan is tried once every district is at the aim. These are the times in 346 districts, on four cores:

| Design, of the example's materials | Districts | C | 3 changes | 4 changes |
|-|-|-:|-:|-:|
| Ten optional parts, nine attached to one | All different | 39 | 0.15 s | 0.8 s |
| The same, each attached to every other | All different | 75 | 1 s | 16 s |
| The same, all loose | All different | 30 | 2.5 s | 12 s |
| A multipack of 48 parts | Of three kinds | 48 | 0.9 s | 7 s |

One core takes about four times as long. A plan of three changes to ten parts is meant to take at most ten
seconds, but that's for the substitutions that the example's rules offer. If every role offers all ten
materials, and the districts all differ, it can take a minute.

## What's proved, and what's tested

The proofs are about the values that the library's `assess` returns, and not about files or printed
reports. They say nothing of a call that's refused or that panics. They show that a grade is right for
where the parts ended, but **that each piece ends in the right place is only tested**. The rules for one
assessment are at the top of [src/promises.stet](src/promises.stet), and the two that compare assessments
follow `assess` in [src/recyclability.stet](src/recyclability.stet).

These are proved in every district:

- Recovered and discarded weights add up exactly to the weight of the design's parts, and the
  recovered weight is that of the parts that are marked as recovered.
- Two parts that the design attaches take the same service, and the same stages up to one that breaks
  their attachment or dissolves either. If none does, they end in the same place.
- No part is marked as recovered unless one of the district's services takes its material to a stage or
  a stream. That's what it means here for a district to collect a material.
- A part is recovered exactly when it ends in a stream that recovers its material, the district
  collects that material, and nothing that the package sends there is over the stream's limit.
- The contaminations are just the materials that are over a stream's limit, with their true weights.
- Where the package spoils no stream, or the rules give no grade for that, its grade is the first on
  the scale whose threshold it reaches, with no rounding. Otherwise it's the worse of that one and
  `best_grade_if_spoiling`. It never gets a grade whose threshold it misses.
- A grade is said to be held down just when spoiling a stream lowered it. The result then gives the
  grade that the weight earned, and just the parts whose material is over their stream's limit, in the
  design's order.
- Every lost part is blamed on at least one of the package's parts, and no recovered part is listed
  as lost.
- A part that's lost to a spoiled stream is blamed on each part there whose material is over that
  stream's limit. No other part is said to contaminate it.

These are proved of the country's summary, against the districts' results in the same assessment:

- There's a summary just when the districts have populations, and its population is their total.
- It lists the scale's grades in order, each with just the districts that get it and their people. Those
  add up to all the districts and all the people.
- Each weight is the average by population, rounded as described above, and the two add up exactly to
  the package's weight.

These are proved of substitutions:

- If a member makes a suggested substitution and has the new design assessed, some grade rises. The
  grades that rise or fall are just those that were listed, with the listed grades and weights.
- None changes a fixed part's material, or leaves a part out.

These are proved of plans:

- There's a plan just when there's an aim.
- Assessing the plan's `design` gives just the weights and grades that the plan promised. Its `from`
  grades are those of the design as given, and the districts that it calls short are just those that
  end below the aim. That making the listed changes by hand gives that same design is only tested.
- The plan's design is accepted, and no grade is lower under it. These two hold because they're checked
  on every call.
- A plan never changes a fixed part's material, and only leaves out optional parts. That's so of both
  its list of changes and its design.

Three rules are only proved of one step inside `assess`, and rest on tests for the remainder:

- **No piece goes to a rubbish truck, or is left behind, while another service collects its main
  material.** It's proved of the step that picks a service for a material. It's only tested that it's
  handed the piece's main material, and that the piece then takes that service.
- **No allowed plan is better than the one given, which keeps to the limit on changes.** It's proved
  that the search keeps to the limit that it's handed, and misses no combination that scores better: by
  more districts at the aim, then fewer changes, then less weight discarded. It's only tested that it's
  handed the member's limit and the right changes, that it allows and scores each combination rightly,
  and that its choice becomes the plan.
- **A part of which nothing shows is never blamed for what an optical sorter sees.** It's proved that
  the step which picks the parts to blame from a piece only picks parts that show. It's only tested that
  it's handed the right piece, and that just those parts are then blamed.

These are only tested, on generated rules and designs, and mostly against a plain model:

- Which service and route a piece takes, and that attachments do break.
- Which parts are blamed for holding a contaminant on, for sending a piece the wrong way or for not
  being recovered, and the weight that's put down to each part.
- That every offered substitution that raises a grade is suggested, no other is, and their order.
- That a valid design is accepted, including one with a suggested substitution.
- That of two plans which score the same, the one with the earlier change is given.
- That a plan's design gets the same grades once it's been saved as JSON and read back.
- That listing an attachment twice changes nothing.
- That giving each route a stage of its own changes nothing in the blame but the stages' names.
- That services which go straight to `"discard"` change no grade, weight, blame, substitution or plan.
- That populations change no district's result, substitution or plan, and that an aim changes no summary.

Reading the files, what they're refused for and what the command prints are only tested on examples.
For covers that go round in a ring or aren't joined, the examples are the ways to lay out four parts.

Overflow and indexes are checked at run time where the compiler can't rule them out, and so is that
every journey ends and every package has a grade.

To check all of this, run `stet prove --thorough`, and then `stet test --thorough --scripts`. One of the
scripts runs each command that this page shows, and compares its output.
