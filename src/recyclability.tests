import ./design { Attachment }
import ./model
import ./redesign { Change, MaterialChange, MethodChange }
import ./samples
import ./substitution { GradeChange }
import ./worlds

test "every service, route, fate, contamination, weight and grade matches the model's" (seed: u16) {
  for (rules, design) in worlds.batch(seed, worlds.world) {
    assessment = assess(rules, design)
    expect assessment.districts.size == rules.tables.districts.size
    for index, result in assessment.districts {
      expect model.expected(rules.tables, rules.tables.districts[index], design) == model.Expected {
        parts: result.parts,
        contaminations: result.contaminations.sorted_by(
          found => (found.stream[..], found.material[..])
        ),
        recovered: result.recovered_grams,
        grade: result.grade,
        held_down: result.held_down,
      }

      expect result.recovered_grams + result.discarded_grams == design.parts.sum(part => part.grams)
    }
  }
}

test "the substitutions are all those that raise a grade in the model, with the grades that they give" (
  seed: u16,
) {
  for (rules, design) in worlds.batch(seed, worlds.world) {
    helpful = redesigns(rules, design)
      .map(((change, changed)) => regraded(rules, change, design, changed))
      .filter(tried => not tried.raises.is_empty())
    expect assess(rules, design).substitutions == helpful.sorted_by(
      tried => (
        -tried.raises.size,
        tried.lowers.size,
        -tried.raises.sum(moved => moved.recovered_grams),
      )
    )
  }
}

// The proof of this leaves out that the new design is accepted.
test "a member who makes a suggested substitution gets the grades that it promised" (seed: u16) {
  for (rules, design) in worlds.batch(seed, worlds.world) {
    suggestions = assess(rules, design).substitutions
    for (change, changed) in redesigns(rules, design) {
      suggested = suggestions.first_where(found => found.change == change) else continue
      grades = Map.of(assess(rules, changed).districts, result => (result.district, result.grade))
      for moved in suggested.raises + suggested.lowers { expect grades[moved.district] == moved.to }
    }
  }
}

// Every design that a member could get by making one of the changes on offer.
fn redesigns(rules: Rules, design: Design) -> List<(Change, Design)> {
  var found = List<(Change, Design)>()
  for index, part in design.parts {
    if part.fixed { continue }
    for material in rules.tables.roles[part.role] {
      var changed = copy design
      changed.parts[index].material = material
      found.push(
        (
          :material(MaterialChange { part: part.name, instead_of: part.material, material }),
          changed,
        )
      )
    }
  }

  for index, joint in design.attachments {
    listings = [joint, Attachment { ..joint, part: joint.to, to: joint.part }]
    if design.attachments[..index].any(earlier => listings.has(earlier)) { continue }
    for method in rules.tables.methods[joint.method] {
      var changed = copy design
      for edit other in changed.attachments {
        if listings.has(other) { other.method = method }
      }

      found.push(
        (
          :method(MethodChange {
            part: joint.part,
            to: joint.to,
            instead_of: joint.method,
            method,
          }),
          changed,
        )
      )
    }
  }

  found
}

fn regraded(rules: Rules, change: Change, design: Design, changed: Design) -> Substitution {
  moves = rules.tables.districts.map(district => {
    after = model.expected(rules.tables, district, changed)
    from = model.expected(rules.tables, district, design).grade
    GradeChange { district: district.name, from, to: after.grade, recovered_grams: after.recovered }
  })

  Substitution {
    change,
    raises: moves.filter(moved => rank(rules, moved.to) < rank(rules, moved.from)),
    lowers: moves.filter(moved => rank(rules, moved.to) > rank(rules, moved.from)),
  }
}

// The best grade has rank 0.
fn rank(rules: Rules, name: Str) -> Size {
  rules.tables.grades.find_where(grade => grade.name == name) else panic("no such grade")
}

test "every loss has a part responsible for it, and nothing else does" (seed: u16) {
  for (rules, design) in worlds.batch(seed, worlds.world) {
    for result in assess(rules, design).districts {
      for part in result.parts {
        expect result.responsible.any(found => found.lost_parts.has(part.name))
          == (part.fate is not :recovered(_))
      }

      for found in result.responsible {
        expect found.lost_grams
          == design.parts.filter(part => found.lost_parts.has(part.name)).sum(part => part.grams)
      }
    }
  }
}

fn blames_in(result: DistrictResult) -> List<model.Blame> {
  result.responsible.flat_map(found => found.lost_parts.map(lost => model.Blame {
    lost,
    culprit: found.part,
    fault: found.fault,
  }))
}

fn in_order(blames: [model.Blame]) -> List<model.Blame> { blames.sorted_by(found => "{found}") }

fn check_blames(rules: Rules, design: Design) {
  for index, result in assess(rules, design).districts {
    expected = model.blames(rules.tables, rules.tables.districts[index], design)
    expect in_order(blames_in(result)) == in_order(expected)
    expect result.responsible.map(found => -found.lost_grams).is_sorted()
  }
}

test "each loss is blamed on the same parts as in the model" (seed: u16) {
  for (rules, design) in worlds.batch(seed, worlds.world) { check_blames(rules, design) }
}

test "a layered package's losses are blamed on the same parts as in the model" (seed: u16) {
  rules = samples.example_rules()
  for design in worlds.batch(seed, worlds.layered_design) { check_blames(rules, design) }
}

test "losses at stages with many routes are blamed on the same parts as in the model" (seed: u16) {
  for (rules, design) in worlds.batch(seed, worlds.branching_world) { check_blames(rules, design) }
}

fn check_a_stage_per_route(rules: Rules, design: Design) {
  split = assess(worlds.with_a_stage_per_route(rules), design)
  for index, result in assess(rules, design).districts {
    var blames = blames_in(split.districts[index])
    for edit found in blames {
      if found.fault is :diverts(stage) { found.fault = :diverts(stage.cut('/').0) }
    }

    expect in_order(blames_in(result)) == in_order(blames)
  }
}

test "giving each route a stage of its own changes nothing in the blame but the stages' names" (
  seed: u16,
) {
  for (rules, design) in worlds.batch(seed, worlds.world) { check_a_stage_per_route(rules, design) }
  for (rules, design) in worlds.batch(seed, worlds.branching_world) {
    check_a_stage_per_route(rules, design)
  }
}

// Whether a package of just these parts of one material, all in one piece, is recovered.
fn is_recovered_apart(rules: Rules, parts: [Part]) -> Bool {
  design = samples.bonded(parts.map(part => Part { ..part, covers: none }))
  assess(rules, design).districts[0].discarded_grams == 0
}

test "a part is only the misfit if it, or the body that carries it, would be lost without the rest" (
  seed: u16,
) {
  for (rules, design) in worlds.batch(seed, worlds.one_test_world) {
    result = assess(rules, design).districts[0]
    if result.discarded_grams == 0 { continue }

    body = model.of_main_material(design.parts)
    victims = design.parts
      .filter(
        part => is_recovered_apart(rules, [part])
          and (body.has(part) or is_recovered_apart(rules, body))
      )
      .map(part => Text(part.name))

    // Whoever sends the piece the wrong way answers for every victim, whatever it's made of.
    for found in result.responsible {
      if found.fault is :diverts(_) {
        expect found.lost_parts == victims
      } else {
        expect found.lost_parts == [found.part] and not victims.has(found.part)
      }
    }
  }
}

test "the order of the parts and attachments changes no fate and no blame" (seed: u16) {
  for (rules, design) in worlds.batch(seed, worlds.world) {
    attachments = design.attachments.reversed()
      .map(joint => Attachment { ..joint, part: joint.to, to: joint.part })
    mirrored = assess(rules, Design { ..design, parts: design.parts.reversed(), attachments })
    for index, result in assess(rules, design).districts {
      other = mirrored.districts[index]
      expect other.parts == result.parts.reversed()
      expect other.responsible.size == result.responsible.size
      for found in other.responsible {
        expect result.responsible.has(Responsibility {
          ..found,
          lost_parts: found.lost_parts.reversed(),
        })
      }
    }
  }
}

test "listing attachments again, either way round, changes nothing" (seed: u16, is_turned: Bool) {
  for (rules, design) in worlds.batch(seed, worlds.world) {
    again = design.attachments.map(joint => if is_turned {
      Attachment { ..joint, part: joint.to, to: joint.part }
    } else {
      joint
    })

    expect assess(rules, Design { ..design, attachments: design.attachments + again })
      == assess(rules, design)
  }
}

// All of an assessment, but for how each lost part came to be lost.
fn apart_from_ways_lost(take assessment: Assessment) -> Assessment {
  for edit result in assessment.districts {
    result.parts.retain(part => part.fate is :recovered(_))
  }

  assessment
}

test "services that only discard change no grade, weight, blame, substitution or plan" (seed: u16) {
  set_time_limit(120s)
  for (rules, design) in worlds.batch(seed, worlds.world) {
    aim = Aim { grade: rules.tables.grades[0].name, max_changes: 1 + Int(seed) % 2 }
    expect apart_from_ways_lost(assess(worlds.with_trucks(rules, u32(seed)), design, aim))
      == apart_from_ways_lost(assess(worlds.without_trucks(rules), design, aim))
  }
}

test "a piece takes the model's service, however many only discard" (seed: u16) {
  for (given, design) in worlds.batch(seed, worlds.world) {
    rules = worlds.with_trucks(given, u32(seed))
    for index, result in assess(rules, design).districts {
      expect result.parts
        == model.expected(rules.tables, rules.tables.districts[index], design).parts
    }
  }
}

test "the generated worlds reach every fate and every fault" {
  var seen = Set<Text>()
  for seed in 0..1000 {
    (rules, design) = worlds.world(u32(seed))
    for result in assess(rules, design).districts {
      seen.extend(result.parts.map(part => Text("{part.fate}".cut('(').0)))
      seen.extend(result.responsible.map(found => Text("{found.fault}".cut('(').0)))
    }
  }

  expect seen.size == 7 + 4
}

// The grade in Ñuñoa, Valdivia and Putre, and what holds each down.
fn grades_allowing(best: Str?, design: Design) -> List<(Text, HeldDown?)> {
  assess(Rules.read(samples.rules_json_allowing(best)), design).districts
    .map(result => (result.grade, result.held_down))
}

test "a grade is held down only where spoiling a stream lowers it" {
  by_liner = HeldDown { from: "A", by: ["liner"] }
  lined = samples.lined_bottle()
  expect grades_allowing("C", lined) == [("C", by_liner), ("C", by_liner), ("F", none)]
  expect grades_allowing("F", lined) == [("F", by_liner), ("F", by_liner), ("F", none)]
  expect grades_allowing(each(none, "A"), lined) == [("A", none), ("A", none), ("F", none)]
  expect grades_allowing(each("C", "F"), samples.bottle())
    == [("F", none), ("F", none), ("F", none)]
}

test "every contaminant holds a grade down, even one that costs no other part its recovery" {
  // In Valdivia the cap isn't collected, so nothing is lost to the liner or the foil that float
  // with it. The tag is PVC too, but it's left behind.
  var design = samples.lined_bottle()
  design.parts.insert(0, samples.part("foil", "aluminium", 0.001))
  design.parts.push(samples.part("tag", "PVC", 0.001))
  design.attachments.push(Attachment { part: "foil", to: "cap", method: "bond" })
  expect grades_allowing("C", design)[1] == ("C", HeldDown { from: "A", by: ["foil", "liner"] })
}

test "a rubbish truck recovers nothing, and only takes what no other service will" {
  rules = samples.rules_with_trucks(are_first: each(false, true))
  results = assess(rules, samples.bottle_with([("glue", "wash-off glue")])).districts
  expect results.map(result => (result.grade, result.recovered_grams))
    == [("A", 30.2), ("B", 28), ("F", 0)]

  (valdivia, putre) = (results[1], results[2])
  expect valdivia.parts.all(part => part.service == "punto limpio")
  expect valdivia.parts[1].fate == :not_collected("polyolefin flake")
  expect putre.parts.map(part => part.fate) == List.filled(4, Fate.rejected("rubbish truck"))
}

test "a rubbish truck doesn't change what a member is advised to do" {
  rules = samples.rules_with_trucks(are_first: each(false, true))
  assessment = assess(rules, samples.bottle(), Aim { grade: "A" })
  change = samples.recast("glue", "hot melt", "wash-off glue")
  raises: List<GradeChange> = [
    GradeChange { district: "Ñuñoa", from: "F", to: "A", recovered_grams: 30.2 },
    GradeChange { district: "Valdivia", from: "F", to: "B", recovered_grams: 28 },
  ]
  expect assessment.substitutions == [Substitution { change, raises, lowers: [] }]

  plan = assessment.plan else panic("there's an aim")
  expect plan.changes == [change] and plan.districts[..2] == raises
  expect plan.short == ["Valdivia", "Putre"]
}

test "a sleeve that's said to cover a band hides none of the bottle" {
  var design = samples.sleeved_bottle()
  design.parts[2].material = "paper"
  band = samples.part("band", "paper", 0.1, surface_cm2: 10)
  design = samples.attach(design, band, "bottle", "shrink fit")
  expect grades_allowing("C", design)[0] == ("F", none)
  design.parts[2].covers = "band"
  expect grades_allowing("C", design)[0] == ("B", none)
}

test "a liner with no attachment is loose, though nothing of it shows" {
  var design = samples.lined_bottle()
  design.attachments.retain(attachment => attachment.part != "liner")
  expect grades_allowing("C", design) == [("A", none), ("A", none), ("F", none)]
}
