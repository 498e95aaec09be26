import ./design { Attachment }
import ./recyclability
import ./samples { marked, recast, refit }
import ./substitution_model
import ./worlds

fn suggested(design: Design, rules_json: Str = samples.rules_json) -> List<Substitution> {
  recyclability.assess(Rules.read(rules_json), design).substitutions
}

test "glue that washes off frees the label" {
  expect suggested(samples.bottle())[0] == Substitution {
    change: recast("glue", "hot melt", "wash-off glue"),
    raises: [
      GradeChange { district: "Ñuñoa", from: "F", to: "A", recovered_grams: 30.2 },
      GradeChange { district: "Valdivia", from: "F", to: "B", recovered_grams: 28 },
    ],
    lowers: [],
  }
}

test "a perforated sleeve comes off before the optical sorter" {
  perforate = refit("shrink fit", "perforated shrink fit")
  expect suggested(samples.sleeved_bottle()).map(found => found.change).has(perforate)
}

test "of two that do as well, a part's comes before an attachment's" {
  raises: List<GradeChange> = [
    GradeChange { district: "Ñuñoa", from: "C", to: "A", recovered_grams: 21 },
  ]
  found = suggested(samples.light_pump_bottle())
  expect found.map(one => one.change)
    == [recast("bottle", "PET", "HDPE"), refit("shrink fit", "perforated shrink fit")]
  expect found.all(one => one.raises == raises and one.lowers == [])
}

test "a fixed part keeps its material, but its attachment may change" {
  design = marked(samples.sleeved_bottle(), fixed: ["sleeve"])
  [only] = suggested(design) else panic("just the attachment can change")
  expect only.change is :method(swap) and swap.method == "perforated shrink fit"
  expect only.raises[0]
    == GradeChange { district: "Ñuñoa", from: "F", to: "B", recovered_grams: 20.5 }
}

test "a single substitution never leaves out an optional part" {
  design = marked(samples.lined_bottle(), optional: ["liner"])
  expect suggested(design) == suggested(samples.lined_bottle())
}

test "a substitution that helps in one district says where it does harm" {
  jar = samples.loose([samples.part("jar", "glass", 200)])
  [to_pet] = suggested(jar) else panic("only PET helps")
  expect to_pet.raises.map(moved => moved.district) == ["Valdivia"]
  expect to_pet.lowers
    == [GradeChange { district: "Putre", from: "A", to: "F", recovered_grams: 0 }]
}

test "a grade is raised or lowered by its place on the scale, whatever it's called" {
  // The scale is now A+, A, C and 0.
  var renamed = samples.edited(samples.rules_json, `"name": "A"`, `"name": "A+"`)
  renamed = samples.edited(renamed, `"name": "B"`, `"name": "A"`)
  renamed = samples.edited(renamed, `"name": "F"`, `"name": "0"`)
  design = samples.bottle_with([("cap", "PET"), ("label", "PVC"), ("glue", "wash-off glue")])
  expect suggested(design, renamed)[0].raises.map(moved => "{moved.from} to {moved.to}")
    == ["0 to A+", "0 to A+"]

  jar = samples.loose([samples.part("jar", "glass", 200)])
  expect suggested(jar, renamed)[0].lowers
    == [GradeChange { district: "Putre", from: "A+", to: "0", recovered_grams: 0 }]
}

test "recovering more isn't enough, if the grade stays the same" {
  // A PP label would float off and be recovered, but the bottle is already an A.
  expect suggested(samples.bottle_with([("glue", "wash-off glue")])) == []
}

test "ending a contamination can raise a grade, even if no more is recovered" {
  expect suggested(samples.lined_bottle()) == [
    Substitution {
      change: recast("liner", "PVC", "HDPE"),
      raises: [
        GradeChange { district: "Ñuñoa", from: "C", to: "A", recovered_grams: 29.3 },
        GradeChange { district: "Valdivia", from: "C", to: "A", recovered_grams: 28 },
      ],
      lowers: [],
    },
  ]
  expect suggested(samples.lined_bottle(), samples.rules_json_allowing(each(none, "A"))) == []
}

test "two changes are never combined" {
  design = samples.bottle_with([("cap", "aluminium"), ("label", "PVC"), ("glue", "wash-off glue")])
  expect suggested(design).all(found => found.change is :material(swap) and swap.part == "bottle")
}

test "a material that's offered twice is suggested once" {
  twice = samples.edited(samples.rules_json, `"glue": [`, `"glue": ["wash-off glue", `)
  expect suggested(samples.bottle(), twice) == suggested(samples.bottle())
}

test "of two that help in the same districts, the one that recovers more comes first" {
  var design = samples.bottle()
  design.parts.push(samples.part("crate", "PET", 200))
  changed = suggested(design)
    .filter_map(found => if found.change is :material(swap) { swap.part } else { none })
  expect changed == ["label", "glue", "bottle", "crate"]
}

test "an attachment that's listed twice is suggested once, and gives the promised grade" {
  // The wash unscrews the cap, which then sinks and is discarded. Bonded on, it floats with the
  // jar.
  rules_json = samples.edited(
    samples.edited(samples.rules_json, `"screw thread": []`, `"screw thread": ["bond"]`),
    `"HDPE": 0.95`,
    `"HDPE": 1.01`,
  )
  jar = samples.loose([samples.part("jar", "PP", 90)])
  var design = samples.attach(jar, samples.part("cap", "HDPE", 10), "jar", "screw thread")
  (part, to) = each(("cap", "jar"), ("jar", "cap"))
  design.attachments.push(Attachment { part, to, method: "screw thread" })
  expect suggested(design, rules_json).filter(found => found.change is :method(_)) == [
    Substitution {
      change: refit("screw thread", "bond", part: "cap", to: "jar"),
      raises: [GradeChange { district: "Ñuñoa", from: "B", to: "A", recovered_grams: 100 }],
      lowers: [],
    },
  ]

  for edit attachment in design.attachments { attachment.method = "bond" }
  expect recyclability.assess(Rules.read(rules_json), design).districts[0].grade == "A"
}

test "an attachment that's listed twice keeps its suggestion" {
  var design = samples.sleeved_bottle()
  (part, to) = each(("sleeve", "bottle"), ("bottle", "sleeve"))
  design.attachments.push(Attachment { part, to, method: "shrink fit" })
  expect suggested(design) == suggested(samples.sleeved_bottle())
}

test "the substitutions are all those that raise a grade in the model, with the grades that they give" (
  seed: u16,
) {
  for (rules, design) in worlds.batch(seed, worlds.world) {
    expect recyclability.assess(rules, design).substitutions
      == substitution_model.expected(rules.tables, design)
  }
}

// The proof of this leaves out that the new design is accepted.
test "a member who makes a suggested substitution gets the grades that it promised" (seed: u16) {
  for (rules, design) in worlds.batch(seed, worlds.world) {
    suggestions = recyclability.assess(rules, design).substitutions
    for (change, changed) in substitution_model.redesigns(rules.tables, design) {
      suggested = suggestions.first_where(found => found.change == change) else continue
      grades = Map.of(
        recyclability.assess(rules, changed).districts,
        result => (result.district, result.grade),
      )
      for moved in suggested.raises + suggested.lowers { expect grades[moved.district] == moved.to }
    }
  }
}
