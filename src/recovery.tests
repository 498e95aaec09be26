import ./blame { Responsibility }
import ./design { Design }
import ./recyclability
import ./rules { Service, Stage }
import ./samples { attach, bonded, part }

fn outcome(district: Str, design: Design) -> Outcome {
  evaluate(samples.example_rules(), samples.district(district), samples.checked(design))
}

test "a paper label that stays on spoils the PET" {
  bottle = outcome("Ñuñoa", samples.bottle())
  expect bottle.fates == [
    :spoiled("PET flake"),
    :recovered("polyolefin flake"),
    :wrong_stream("PET flake"),
    :wrong_stream("PET flake"),
  ]
  expect bottle.contaminations == [
    Contamination {
      stream: "PET flake",
      material: "paper",
      grams: 1.1,
      stream_grams: 29.2,
      limit_percent: 0,
    },
  ]
  expect bottle.recovered == 2.2 and bottle.discarded == 29.2 and bottle.grade.name == "F"
}

test "a cap isn't recovered where its material isn't collected, even in the right stream" {
  design = samples.bottle_with([("glue", "wash-off glue")])
  expect outcome("Ñuñoa", design).grade.name == "A"
  bottle = outcome("Valdivia", design)
  expect bottle.fates == [
    :recovered("PET flake"),
    :not_collected("polyolefin flake"),
    :rejected("PET wash"),
    :dissolved("PET wash"),
  ]
  expect bottle.recovered == 28 and bottle.discarded == 3.4 and bottle.grade.name == "B"
}

test "nothing is recovered of a package that isn't collected" {
  bottle = outcome("Putre", samples.bottle())
  expect bottle.fates.all(fate => fate == :left_behind)
  expect bottle.recovered == 0 and bottle.discarded == 31.4 and bottle.grade.name == "F"
}

test "a stream takes a contaminant up to its limit, and not a milligram more" {
  tray = part("tray", "PET", 97)
  expect outcome("Valdivia", bonded([tray, part("film", "PP", 3)])).recovered == 97
  expect outcome("Valdivia", bonded([tray, part("film", "PP", 3.001)])).recovered == 0
}

test "parts of one material share its limit" {
  tray = part("tray", "PET", 96)
  film = part("film", "PP", 2)
  expect outcome("Valdivia", bonded([tray, film, part("tab", "PP", 2)])).recovered == 0
  expect outcome("Valdivia", bonded([tray, film, part("tab", "HDPE", 2)])).recovered == 96
}

test "a jar gets an A at just 95%, where its lid isn't collected, but not with a milligram more" {
  results = ["Ñuñoa", "Valdivia", "Putre"].map(district => outcome(district, samples.jar()))
  expect results.map(jar => (Text(jar.grade.name), jar.recovered))
    == [("A", 199), ("F", 0), ("A", 190)]
  expect results[2].fates[1] == :not_collected("steel scrap")

  heavier = outcome("Putre", samples.jar(label_grams: 1.001))
  expect heavier.grade.name == "B" and heavier.recovered == 190
}

test "a liner that spoils a stream costs its bottle the A that its weight earns" {
  bottle = outcome(each("Ñuñoa", "Valdivia"), samples.lined_bottle())
  expect bottle.recovered == 28 and bottle.grade.name == "C"
}

test "the heaviest package that can be described is graded" {
  design = bonded([part("tank", "PET", 9_223_372_036_854_775.806), part("tab", "PP", 0.001)])
  expect outcome("Ñuñoa", design).discarded == 0.001
}

test "a piece that only a rubbish truck takes is discarded there" {
  district = District {
    name: "Colchane",
    services: [Service { name: "truck", collects: ["PET"], to: :discard }],
  }

  tray = samples.checked(bonded([part("tray", "PET", 9)]))
  expect evaluate(samples.example_rules(), district, tray).fates == [:rejected("truck")]
}

test "a rubbish truck recovers nothing, and only takes what no other service will" {
  rules = samples.rules_with_trucks(are_first: each(false, true))
  results = recyclability.assess(rules, samples.bottle_with([("glue", "wash-off glue")])).districts
  expect results.map(result => (result.grade, result.recovered_grams))
    == [("A", 30.2), ("B", 28), ("F", 0)]

  (valdivia, putre) = (results[1], results[2])
  expect valdivia.parts.all(part => part.service == "punto limpio")
  expect valdivia.parts[1].fate == :not_collected("polyolefin flake")
  expect putre.parts.map(part => part.fate) == List.filled(4, Fate.rejected("rubbish truck"))
}

test "a service counts as collecting even if its stage discards everything" {
  var tables = copy samples.example_rules().tables
  tables.stages.push(Stage { name: "landfill", otherwise: :discard })
  tables.districts[1].services.push(Service {
    name: "truck",
    collects: ["PP"],
    to: :stage("landfill"),
  })

  design = samples.bottle_with([("glue", "wash-off glue")])
  valdivia = recyclability.assess(Rules.new(tables), design).districts[1]
  expect valdivia.grade == "A" and valdivia.recovered_grams == 30.2
  expect valdivia.parts[1].fate == :recovered("polyolefin flake")
}

test "a district may have no services, and a service may go straight to a stream" {
  var tables = copy samples.example_rules().tables
  tables.districts[1].services = []
  tables.districts[2].services.push(Service {
    name: "deposit return",
    collects: ["PET"],
    to: :stream("PET flake"),
  })

  rules = Rules.new(tables)
  var design =
    attach(samples.bare_bottle(), part("cap", "PP", 0.8, 30, 20, "cap"), "bottle", "screw thread")
  [_, valdivia, putre] = recyclability.assess(rules, design).districts else panic("there are three")
  expect valdivia.grade == "F" and valdivia.recovered_grams == 0
  expect valdivia.parts.map(found => found.fate) == [:left_behind, :left_behind]
  expect putre.grade == "A" and putre.recovered_grams == 28
  expect putre.parts.all(found => found.service == "deposit return" and found.stages.is_empty())

  design.parts[1].grams = 0.9
  spoiled = recyclability.assess(rules, design).districts[2]
  expect spoiled.grade == "F" and spoiled.recovered_grams == 0
  expect spoiled.responsible[0] == Responsibility {
    part: "cap",
    fault: :contaminates("PET flake"),
    lost_parts: ["bottle"],
    lost_grams: 28,
  }
}

test "each material that's over its limit is listed, in each stream" {
  var design = bonded([part("tray", "PET", 90), part("film", "PVC", 1), part("tab", "paper", 2)])
  design.parts.push(part("can", "steel", 40))
  design = attach(design, part("foil", "aluminium", 0.1), "can")
  expect outcome("Ñuñoa", design).contaminations.map(found => "{found.material} in {found.stream}")
    == ["PVC in PET flake", "paper in PET flake", "aluminium in steel scrap"]
}
