import ./samples { part }

fn meets(test: Test, piece: [Part]) -> Bool { passes(samples.example_rules(), test, piece) }

fn visible_material(piece: [Part]) -> Text { Looks.new(piece).material() }

test "a piece is made of the material that weighs most in all" {
  piece = [part("tray", "PET", 5), part("lid", "PP", 3), part("handle", "PP", 3)]
  expect meets(:made_of(["PP"]), piece) and not meets(:made_of(["PET"]), piece)
  expect meets(:contains(["PET", "steel"]), piece) and not meets(:contains(["steel"]), piece)
}

test "a tie doesn't depend on the order of the parts" {
  var piece = [part("tray", "PP", 5), part("lid", "PET", 5)]
  if each(false, true) { piece.reverse() }
  expect main_material(piece) == "PET" and visible_material(piece) == "PET"
}

test "a sleeve is mistaken for the bottle once it hides more than half" {
  bottle = part("bottle", "PET", 30)
  sleeve = Part { ..part("sleeve", "PVC", 2), covers: "bottle" }
  expect visible_material([bottle, Part { ..sleeve, surface_cm2: 50 }]) == "PET"
  expect visible_material([bottle, Part { ..sleeve, surface_cm2: 50.01 }]) == "PVC"
  expect visible_material([bottle, Part { ..sleeve, surface_cm2: 500 }]) == "PVC"
  expect visible_material([sleeve]) == "PVC"
}

test "a piece floats only if it's less dense than the liquid" {
  // 9.05 g of PP and 2.7 g of aluminium fill 11 mL, which is 1.0682 g/mL.
  piece = [part("cap", "PP", 9.05), part("liner", "aluminium", 2.7)]
  expect meets(:floats_in(1), piece[..1])
  expect not meets(:floats_in(1.068), piece) and meets(:floats_in(1.069), piece)

  // These fill exactly 2 mL.
  balanced = [part("cap", "HDPE", 0.95), part("glue", "wash-off glue", 1.05)]
  expect not meets(:floats_in(1), balanced) and meets(:floats_in(1.001), balanced)
}

test "a screen holds a piece back by its largest part" {
  cap = Part { ..part("cap", "PP", 2), size_mm: 30 }
  expect meets(:smaller_than(30.1), [cap]) and not meets(:smaller_than(30), [cap])
  expect not meets(:smaller_than(50), [cap, part("bottle", "PET", 30)])
}

test "the first route that fits is taken" {
  rules = samples.example_rules()
  crusher = rules.tables.stages[5]
  jar = part("jar", "glass", 200)
  expect destination(rules, crusher, [jar, part("lid", "steel", 9)]) == :stream("steel scrap")
  expect destination(rules, crusher, [jar]) == :stream("cullet")
  expect destination(rules, crusher, [part("label", "paper", 1)]) == :discard
}
