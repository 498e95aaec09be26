import json
import ./design { Attachment, Part }
import ./model
import ./plan_model
import ./recyclability
import ./samples { marked, omit, recast, refit }
import ./substitution { Substitution }
import ./worlds

fn planned(design: Design, grade: Str, max_changes: Int = 3) -> Plan {
  recyclability.assess(samples.example_rules(), design, Aim { grade, max_changes }).plan
    else panic("there's an aim")
}

// The grades before and after, and the weight recovered, in Ñuñoa and Valdivia. Putre recovers
// nothing in any of these tests.
fn Plan.moves(self) -> List<(Text, Text, Grams)> {
  expect @districts.map(moved => moved.district) == ["Ñuñoa", "Valdivia", "Putre"]
  expect @districts[2] == GradeChange { district: "Putre", from: "F", to: "F", recovered_grams: 0 }
  @districts[..2].map(moved => (moved.from, moved.to, moved.recovered_grams))
}

test "two changes earn an A, though neither helps alone" {
  design = samples.bottle_with([("cap", "aluminium")])
  expect recyclability.assess(samples.example_rules(), design).substitutions == []

  plan = planned(design, "A")
  expect plan.changes
    == [recast("cap", "aluminium", "PP"), recast("glue", "hot melt", "wash-off glue")]
  expect plan.aim == "A" and plan.grams == 31.4
  expect plan.moves() == [("F", "A", 30.2), ("F", "B", 28)]
  expect plan.short == ["Valdivia", "Putre"]
  expect plan.design == samples.bottle_with([("glue", "wash-off glue")])
  expect recyclability.assess(samples.example_rules(), plan.design).districts
      .map(result => (result.grade, result.recovered_grams))
    == [("A", 30.2), ("B", 28), ("F", 0)]

  limited = planned(design, "A", max_changes: 1)
  expect limited.changes == [] and limited.design == design
  expect limited.short == ["Ñuñoa", "Valdivia", "Putre"]
}

test "a plan works around the parts that are fixed" {
  design = samples.bottle_with([("cap", "aluminium")])
  plan = planned(marked(design, fixed: ["cap"]), "B")
  expect plan.changes == [recast("bottle", "PET", "HDPE"), recast("label", "paper", "PP")]
  expect plan.moves() == [("F", "B", 29.1), ("F", "F", 0)]
  expect planned(marked(design, fixed: ["cap", "bottle"]), "B").changes == []
}

test "a plan can change an attachment, even that of a fixed part" {
  perforate = refit("shrink fit", "perforated shrink fit")
  plan = planned(samples.sleeved_bottle(), "B")
  expect plan.changes == [recast("sleeve", "PVC", "PP"), perforate]
  expect plan.moves() == [("F", "A", 22), ("F", "B", 18)]
  expect plan.short == ["Putre"]

  fixed = planned(marked(samples.sleeved_bottle(), fixed: ["sleeve"]), "B")
  expect fixed.changes == [perforate]
  expect fixed.moves()[0] == ("F", "B", 20.5)
}

test "the glue is only left out together with its label" {
  var design = samples.bottle()
  design.parts[3].grams = 0.3
  expect planned(marked(design, fixed: ["label", "glue"], optional: ["glue"]), "A").changes == []

  plan = planned(marked(design, fixed: ["label", "glue"], optional: ["label", "glue"]), "A")
  expect plan.changes == [omit("label"), omit("glue")]
  expect plan.grams == 30.2
  expect plan.design.parts == design.parts[..2]
  expect plan.design.attachments == design.attachments[..1]
  expect plan.moves() == [("F", "A", 30.2), ("F", "B", 28)]
}

test "of two plans that do as well, the one that discards less is given" {
  swapped = planned(samples.lined_bottle(), "A")
  expect swapped.changes == [recast("liner", "PVC", "HDPE")]
  expect swapped.moves() == [("C", "A", 29.3), ("C", "A", 28)]

  plan = planned(marked(samples.lined_bottle(), optional: ["liner"]), "A")
  expect plan.changes == [omit("liner")] and plan.grams == 29.1
  expect plan.moves() == [("C", "A", 29.1), ("C", "A", 28)]
}

test "of plans that tie on weight, the one with the earlier change is given" {
  bottle = samples.bottle()
  label = Part { ..bottle.parts[2], grams: 0.5, surface_cm2: 80 }
  glue = Part { ..bottle.parts[3], grams: 0.05 }
  var design = Design {
    name: "two labels",
    parts: bottle.parts[..2] + [
      Part { ..label, name: "front" },
      Part { ..label, name: "back" },
      Part { ..glue, name: "spot 1" },
      Part { ..glue, name: "spot 2" },
    ],
    attachments: bottle.attachments[..1],
  }

  for (part, side) in [("spot 1", "front"), ("spot 2", "back")] {
    for to in [side, "bottle"] {
      design.attachments.push(Attachment { part, to, method: "bond" })
    }
  }

  plan = planned(design, "A")
  expect plan.changes
    == [recast("front", "paper", "PP"), recast("spot 2", "hot melt", "wash-off glue")]
  expect plan.moves() == [("F", "A", 30.2), ("F", "B", 28)]
}

test "a substitution that lowers a grade anywhere is no plan" {
  design = samples.tub()
  suggested = recyclability.assess(samples.example_rules(), design).substitutions[0]
  expect suggested.change == recast("tub", "PET", "HDPE")
  expect (suggested.raises + suggested.lowers).map(moved => moved.to) == ["A", "F"]

  plan = planned(design, "A")
  expect plan.changes == [] and plan.short == ["Ñuñoa", "Valdivia", "Putre"]
  expect plan.moves() == [("F", "F", 5), ("C", "C", 15)]
}

test "a rubbish truck doesn't change what a member is advised to do" {
  rules = samples.rules_with_trucks(are_first: each(false, true))
  assessment = recyclability.assess(rules, samples.bottle(), Aim { grade: "A" })
  change = recast("glue", "hot melt", "wash-off glue")
  raises: List<GradeChange> = [
    GradeChange { district: "Ñuñoa", from: "F", to: "A", recovered_grams: 30.2 },
    GradeChange { district: "Valdivia", from: "F", to: "B", recovered_grams: 28 },
  ]
  expect assessment.substitutions == [Substitution { change, raises, lowers: [] }]

  plan = assessment.plan else panic("there's an aim")
  expect plan.changes == [change] and plan.districts[..2] == raises
  expect plan.short == ["Valdivia", "Putre"]
}

test "like parts change one at a time, so a pack of six gets no substitution and no plan" {
  bottle = samples.bottle()
  var pack = Design { name: "six bottles", parts: [] }
  for number in 1..=6 {
    pack.parts += bottle.parts.map(part => Part {
      ..part,
      name: "{part.name} {number}",
      covers: part.covers.map(under => "{under} {number}"),
    })

    pack.attachments += bottle.attachments.map(joint => Attachment {
      ..joint,
      part: "{joint.part} {number}",
      to: "{joint.to} {number}",
    })
  }

  expect recyclability.assess(samples.example_rules(), pack).substitutions == []
  plan = planned(pack, "B", max_changes: 4)
  expect plan.changes == [] and plan.short == ["Ñuñoa", "Valdivia", "Putre"]
  expect plan.moves() == [("F", "F", 13.2), ("F", "F", 0)]
}

test "an aim that's met everywhere needs no changes, and with no aim there's no plan" {
  plan = planned(samples.bottle(), "F", each(1, 4))
  expect plan.changes == [] and plan.short == []
  expect recyclability.assess(samples.example_rules(), samples.bottle()).plan is none
}

test "a grade that isn't on the scale is refused, and so is a limit that isn't from 1 to 4" {
  expect planned(samples.bottle(), each("D", "a", "")) fails Invalid { place: "aim", .. }
  expect planned(samples.bottle(), "A", each(-1, 0, 5)) fails Invalid {
    place: "max changes",
    problem: "must be from 1 to 4",
  }
}

// A world with several districts, an aim that's above its worst grade if there's one to aim at, and
// the plan for that. Of four seeds in a row, one gets each limit.
fn planned_world(seed: u32) -> (Rules, Design, Aim, Plan) {
  (rules, design) = worlds.world_of(seed, district_count: 5)
  scale = rules.tables.grades
  grade = scale[Int(seed) / 4 % max(scale.size - 1, 1)].name
  aim = Aim { grade, max_changes: 1 + Int(seed) % 4 }
  plan = recyclability.assess(rules, design, aim).plan else panic("there's an aim")
  (rules, design, aim, plan)
}

test "the plan is the best of all those that the model allows" (seed: u16) {
  set_time_limit(120s)
  for (rules, design, aim, plan) in worlds.batch(seed, planned_world, count: 4) {
    expect plan == plan_model.expected(rules.tables, design, aim)
  }
}

test "a member who saves a plan's design gets the grades that it promised, and none lower" (
  seed: u16,
) {
  set_time_limit(120s)
  for (rules, design, _, plan) in worlds.batch(seed, planned_world, count: 4) {
    before = recyclability.assess(rules, design)
    after = recyclability.assess(rules, Design.read(json.encode(plan.design)))
    expect after.grams == plan.grams
    expect plan.districts.size == after.districts.size
    for index, result in after.districts {
      from = before.districts[index].grade
      expect model.rank(rules.tables, result.grade) <= model.rank(rules.tables, from)
      expect plan.districts[index] == GradeChange {
        district: result.district,
        from,
        to: result.grade,
        recovered_grams: result.recovered_grams,
      }
    }
  }
}

test "the generated worlds have plans of every length, with every kind of change" {
  set_time_limit(120s)
  var sizes = Set<Int>(), kinds = Set<Text>()
  for seed in 0..2000 {
    (_, _, _, plan) = planned_world(u32(seed))
    sizes.add(plan.changes.size)
    kinds.extend(plan.changes.map(change => Text("{change}".cut('(').0)))
    if sizes.size == 5 and kinds.size == 3 { break }
  }

  expect sizes.size == 5 and kinds.size == 3
}
