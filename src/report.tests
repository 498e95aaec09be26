// The example bottle's whole report is in main.tests. These have the wordings that it lacks.
import ./design { Design }
import ./planning { Aim }
import ./recyclability
import ./samples

fn lines(design: Design, aim: Aim? = none) -> List<Text> {
  rules = samples.example_rules()
  text(rules, recyclability.assess(rules, design, aim)).lines().map(line => Text(line.trim()))
}

test "a piece that's sorted the wrong way, and the attachment to change" {
  printed = lines(samples.sleeved_bottle())
  expect printed.has("bottle  PET   18 g  lost: discarded at optical sorter")
  expect printed.has(
    "sleeve sends its piece the wrong way at optical sorter, losing 22 g (bottle, cap, sleeve)"
  )
  expect printed.has("Attach sleeve to bottle by perforated shrink fit, instead of shrink fit:")
}

test "a part that dissolves, in a package that can't be bettered" {
  printed = lines(samples.bottle_with([("glue", "wash-off glue")]))
  expect printed.has("glue    wash-off glue  0.1 g  lost: dissolves at PET wash")
  expect printed.last() == "No single substitution raises a grade."
}

test "a material that's tolerated, but not so much of it" {
  var design = samples.bottle_with([("label", "PET")])
  design.parts[3].grams = 0.2
  expect lines(design).has("PET flake gets 0.2 g of hot melt in 29.3 g, and tolerates up to 0.5%")
}

test "the districts where a substitution does harm are printed with it" {
  jar = samples.loose([samples.part("jar", "glass", 200)])
  expect lines(jar).last_items(3) == [
    "Use PET for jar, instead of glass:",
    "raises Valdivia from F to A (100.00%)",
    "but lowers Putre from A to F (0.00%)",
  ]
}

test "a share is never printed as a threshold that it misses" {
  parts = [samples.part("tray", "PET", 949.999), samples.part("pad", "paper", 50.001)]
  expect lines(samples.loose(parts))
    .has("Ñuñoa: grade B, 949.999 g recovered (94.99%), 50.001 g discarded")
}

test "a grade that's held down is printed with the one that its weight earned, and the parts" {
  expect lines(samples.lined_bottle())[2..4] == [
    "Ñuñoa: grade C, 28 g recovered (95.56%), 1.3 g discarded",
    "Held down from A, for spoiling a stream, by liner",
  ]
}

test "a plan that leaves a part out gives shares of the lighter package" {
  design = samples.marked(samples.lined_bottle(), optional: ["liner"])
  expect lines(design, Aim { grade: "B" }).last_items(9) == [
    "Plan to reach B:",
    "Changes, for a package of 29.1 g:",
    "Leave out liner",
    "Districts at B or better: 0 of 3 before, 2 of 3 after",
    "Raises:",
    "Ñuñoa from C to A (100.00%)",
    "Valdivia from C to A (96.21%)",
    "Still short:",
    "Putre",
  ]
}

test "a plan of no changes says why" {
  expect lines(samples.lined_bottle(), Aim { grade: "F" }).last_items(3) == [
    "Plan to reach F:",
    "No changes: every district already reaches the aim.",
    "Districts at F or better: 3 of 3 before, 3 of 3 after",
  ]

  expect lines(samples.lined_bottle(), Aim { grade: "C" }).last_items(5) == [
    "Plan to reach C:",
    "No changes: no plan within the limit brings another district to the aim without lowering a grade.",
    "Districts at C or better: 2 of 3 before, 2 of 3 after",
    "Still short:",
    "Putre",
  ]
}
