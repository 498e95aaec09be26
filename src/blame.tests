import ./design { Area, Design, Weight }
import ./model
import ./recovery
import ./recyclability { DistrictResult }
import ./rules { Route }
import ./samples { attach, bare_bottle, loose, part, wrap }
import ./worlds

// Returns the names and faults of the parts that are responsible for the loss of one.
fn blamed(district_name: Str, design: Design, lost: Str) -> List<(Text, Fault)> {
  rules = samples.example_rules()
  district = samples.district(district_name)
  package = samples.checked(design)
  position = design.parts.find_where(part => part.name == lost) else panic("no such part")
  culprits_of(rules, district, package, recovery.evaluate(rules, district, package), position)
    .map(culprit => (Text(design.parts[culprit.part].name), culprit.fault))
}

test "a label that spoils a stream is named, with the glue that holds it on" {
  expect blamed("Ñuñoa", samples.bottle(), "bottle")
    == [("label", :contaminates("PET flake")), ("glue", :holds_contaminant("PET flake"))]
  expect blamed("Ñuñoa", samples.bottle(), "cap") == []
}

test "a part that only hangs on a contaminant, or on the bottle, isn't holding it" {
  design = attach(samples.bottle(), part("sticker", "PP", 0.1), each("label", "bottle"))
  expect blamed("Valdivia", design, "bottle").map(found => found.0) == ["label", "glue"]
}

test "each part of a chain that holds a contaminant on is named" {
  // A foil is glued to a PP label, which is glued to the bottle.
  var design = samples.bottle_with([("label", "PP")])
  design.parts[2].grams = 0.5
  design = attach(design, part("foil glue", "hot melt", 0.01), "label")
  design = attach(design, part("foil", "aluminium", 0.1), "foil glue")
  expect blamed("Valdivia", design, "bottle") == [
    ("foil", :contaminates("PET flake")),
    ("label", :holds_contaminant("PET flake")),
    ("glue", :holds_contaminant("PET flake")),
    ("foil glue", :holds_contaminant("PET flake")),
  ]
}

test "a material that's over its limit in one stream isn't blamed in another that tolerates it" {
  // The bottle's paper label spoils the PET, and the can's is within the steel's 5%.
  var design = samples.bottle()
  design.parts.push(part("can", "steel", 40))
  design = attach(design, part("lid", "aluminium", 3), "can")
  design = attach(design, part("wrapper", "paper", 1), "can")
  expect blamed("Ñuñoa", design, "can") == [("lid", :contaminates("steel scrap"))]
  expect blamed("Ñuñoa", design, "bottle").map(found => found.0) == ["label", "glue"]
}

test "glue that washed off isn't blamed for a label that sinks anyway" {
  design = samples.bottle_with([("label", "PVC"), ("glue", "wash-off glue")])
  expect blamed("Ñuñoa", design, "bottle") == [("label", :contaminates("PET flake"))]
  expect blamed("Ñuñoa", design, "glue") == [("glue", :unrecovered)]
}

test "two contaminants are both named, though removing either wouldn't help" {
  design = samples.bottle_with([("cap", "aluminium"), ("label", "PVC"), ("glue", "wash-off glue")])
  expect blamed("Ñuñoa", design, "bottle").map(found => found.0) == ["cap", "label"]
}

test "a sleeve that fools the optical sorter answers for the whole piece" {
  expect blamed("Ñuñoa", samples.sleeved_bottle(), each("bottle", "cap", "sleeve"))
    == [("sleeve", :diverts("optical sorter"))]
}

test "a liner that has no outer surface isn't blamed for what the optical sorter sees" {
  liner = part("liner", "PVC", 0.2, surface_cm2: 0)
  expect blamed("Ñuñoa", attach(samples.sleeved_bottle(), liner, "cap"), "bottle")
    == [("sleeve", :diverts("optical sorter"))]
}

test "a seal that's hidden under the cap isn't blamed for what the optical sorter sees" {
  seal = part("seal", "PVC", 0.2, surface_cm2: 10)
  var design = attach(samples.sleeved_bottle(), seal, "cap")
  design.parts[1].covers = "seal"
  expect blamed("Ñuñoa", design, "bottle") == [("sleeve", :diverts("optical sorter"))]
}

test "a label that hides a tub is named, with the lid that then shows most" {
  tub = wrap(loose([part("tub", "PET", 15, surface_cm2: 200)]), part("label", "paper", 1, 60, 110))
  design = attach(tub, part("lid", "PP", 5, surface_cm2: 120, role: "cap"), "tub", "screw thread")
  result = recyclability.assess(samples.example_rules(), design).districts[0]
  expect result.grade == "F" and result.recovered_grams == 5
  expect result.responsible == [
    Responsibility {
      part: "label",
      fault: :diverts("optical sorter"),
      lost_parts: ["tub"],
      lost_grams: 15,
    },
    Responsibility {
      part: "lid",
      fault: :diverts("optical sorter"),
      lost_parts: ["tub"],
      lost_grams: 15,
    },
    Responsibility { part: "label", fault: :unrecovered, lost_parts: ["label"], lost_grams: 1 },
  ]
}

// A bottle of 850 cm², with a PVC band at the top and a paper one at the foot.
fn banded_bottle(top: Area, foot: Area) -> Design {
  topped = wrap(bare_bottle(), part("top", "PVC", 1, surface_cm2: top))
  wrap(topped, part("foot", "paper", 1, surface_cm2: foot))
}

test "a second band is named if the bottle would show most without it, or win a tie" {
  design = each(banded_bottle(350, 300), banded_bottle(425, 100))
  expect blamed("Ñuñoa", design, each("bottle", "top", "foot"))
    == [("top", :diverts("optical sorter")), ("foot", :diverts("optical sorter"))]
}

test "a second band isn't named if the first would hide the bottle anyway" {
  expect blamed("Ñuñoa", banded_bottle(426, 100), each("bottle", "top", "foot"))
    == [("top", :diverts("optical sorter"))]
}

test "labels that only matter together aren't named" {
  // Without both paper bands the bottle would show 450 cm² to the top's 400, but without one, 350.
  design = wrap(banded_bottle(400, 100), part("neck", "paper", 1))
  expect blamed("Ñuñoa", design, "bottle") == [("top", :diverts("optical sorter"))]
}

test "just the parts that can be seen decide a piece's looks, however they're layered" {
  var piece = List<Part>()
  for name in ["inner", "middle", "outer"] {
    under = piece.get(each(0..=piece.size))
    piece.push(Part {
      ..part(name, each("PET", "PVC", "paper"), 1),
      surface_cm2: each(0, 10, 20),
      covers: under.map(covered => Text(covered.name)),
    })
  }

  rules = samples.example_rules()
  looks: Test = :looks_like(["PET"])
  expect deciding_parts(rules, looks, piece).map(position => piece[position])
    == piece.filter(member => model.tips(rules.tables, looks, piece, member))
}

test "a steel cap that pulls its bottle into the scrap is named" {
  expect blamed("Ñuñoa", samples.bottle_with([("cap", "steel")]), "bottle")
    == [("cap", :diverts("magnet"))]
}

test "a liner that sinks its cap is named, though the cap alone would never get that far" {
  design = attach(samples.bottle(), part("liner", "aluminium", 0.5), "cap")
  expect blamed("Ñuñoa", design, "cap") == [("liner", :diverts("PET wash"))]
}

test "a bottle isn't blamed for carrying off its label" {
  design = samples.bottle_with([("label", "PP")])
  expect blamed("Ñuñoa", design, "label") == [("label", :unrecovered)]
}

test "a body that isn't collected answers for what's attached to it" {
  expect blamed("Ñuñoa", samples.bottle_with([("bottle", "PVC")]), "cap")
    == [("bottle", :unrecovered)]
}

test "a jar that's left behind answers for its lid and its label" {
  valdivia = recyclability.assess(samples.example_rules(), samples.jar()).districts[1]
  expect valdivia.responsible == [
    Responsibility {
      part: "jar",
      fault: :unrecovered,
      lost_parts: ["jar", "lid", "label"],
      lost_grams: 200,
    },
  ]
}

test "a cap that isn't collected answers for itself" {
  expect blamed("Valdivia", samples.bottle(), "cap") == [("cap", :unrecovered)]
}

// The grade and the recovered weight in Ñuñoa, and each part that's responsible with what it loses.
fn in_nunoa(rules: Rules, design: Design) -> (Text, Grams, List<(Text, Fault, List<Text>, Grams)>) {
  result = recyclability.assess(rules, design).districts[0]
  responsible =
    result.responsible.map(found => (found.part, found.fault, found.lost_parts, found.lost_grams))
  (result.grade, result.recovered_grams, responsible)
}

fn small_cap() -> Part { part("cap", "PET", 2, 30, 20, "cap") }

fn spring() -> Part { part("spring", "steel", 0.5, 8, 0, "liner") }

test "a seal that has a bottle thrown out is named, and not the sleeve that only hid it" {
  var tables = copy samples.example_rules().tables
  tables.stages[2].routes.push(Route { when: :contains(["PVC"]), to: :discard })
  tables.stages[2].otherwise = :stage("PET wash")
  sleeved = wrap(bare_bottle(), part("sleeve", "paper", 1, 90, 600))
  design = attach(sleeved, part("seal", "PVC", 0.2, 26, 0, "liner"), "bottle")

  expect in_nunoa(Rules.new(tables), design)
    == ("F", 0, [("seal", :diverts("optical sorter"), ["bottle", "sleeve", "seal"], 29.2)])
  expect in_nunoa(samples.example_rules(), design)
    == ("F", 0, [("sleeve", :diverts("optical sorter"), ["bottle", "sleeve", "seal"], 29.2)])
}

test "a bottle isn't blamed for keeping its cap off a screen, if a spring then loses both" {
  var tables = copy samples.example_rules().tables
  tables.stages[0].routes = [
    Route { when: :smaller_than(50), to: :stage("PET wash") },
    Route { when: :contains(["steel"]), to: :stream("steel scrap") },
  ]
  capped = attach(bare_bottle(), small_cap(), "bottle", "screw thread")
  design = attach(capped, spring(), "cap")
  expect in_nunoa(Rules.new(tables), design)
    == (
      "F",
      0,
      [
        ("spring", :diverts("bale breaker"), ["bottle", "cap"], 30),
        ("bottle", :contaminates("steel scrap"), ["spring"], 0.5),
        ("cap", :contaminates("steel scrap"), ["spring"], 0.5),
      ],
    )
}

test "a spring that pulls a pump bottle into the scrap answers for both, whichever is heavier" {
  grams: Weight = each(15, 30)
  design = attach(bare_bottle(), part("pump", "PP", grams, 60, 60, "cap"), "bottle", "screw thread")
  expect in_nunoa(samples.example_rules(), design) == ("A", 28 + grams, [])

  (grade, recovered, responsible) =
    in_nunoa(samples.example_rules(), attach(design, spring(), "pump"))
  expect grade == "F" and recovered == 0
  expect responsible == [
    ("spring", :diverts("magnet"), ["bottle", "pump"], 28 + grams),
    ("bottle", :contaminates("steel scrap"), ["spring"], 0.5),
    ("pump", :contaminates("steel scrap"), ["spring"], 0.5),
  ]
}

test "a steel cap answers for pulling a bottle into the scrap, unless it outweighs the bottle" {
  bottle = loose([part("bottle", "PET", 10, 90, 300)])
  light = attach(bottle, part("cap", "steel", 9, 30, 20, "cap"), "bottle", "screw thread")
  expect in_nunoa(samples.example_rules(), light)
    == (
      "F",
      0,
      [
        ("cap", :diverts("magnet"), ["bottle"], 10),
        ("bottle", :contaminates("steel scrap"), ["cap"], 9),
      ],
    )

  heavy = attach(bottle, part("cap", "steel", 12, 30, 20, "cap"), "bottle", "screw thread")
  expect in_nunoa(samples.example_rules(), heavy)
    == (
      "F",
      0,
      [
        ("bottle", :contaminates("steel scrap"), ["cap"], 12),
        ("bottle", :unrecovered, ["bottle"], 10),
      ],
    )
}

test "a bottle that its pump and sleeve outweigh is the misfit" {
  expect in_nunoa(samples.example_rules(), samples.light_pump_bottle())
    == ("C", 11, [("bottle", :unrecovered, ["bottle"], 10)])
}

test "a sleeve isn't blamed for a cap that the jug would have carried off anyway" {
  jug = loose([part("jug", "HDPE", 30, surface_cm2: 500)])
  sleeved = wrap(jug, part("sleeve", "PP", 2, surface_cm2: 450))
  design = attach(sleeved, small_cap(), "jug", "screw thread")
  expect in_nunoa(samples.example_rules(), design) == ("B", 32, [("cap", :unrecovered, ["cap"], 2)])
}

test "every loss has a part responsible for it, and nothing else does" (seed: u16) {
  for (rules, design) in worlds.batch(seed, worlds.world) {
    for result in recyclability.assess(rules, design).districts {
      for part in result.parts {
        expect result.responsible.any(found => found.lost_parts.has(part.name))
          == (part.fate is not :recovered(_))
      }

      for found in result.responsible {
        expect found.lost_grams
          == design.parts.filter(part => found.lost_parts.has(part.name)).sum(part => part.grams)
      }
    }
  }
}

fn blames_in(result: DistrictResult) -> List<model.Blame> {
  result.responsible.flat_map(found => found.lost_parts.map(lost => model.Blame {
    lost,
    culprit: found.part,
    fault: found.fault,
  }))
}

fn in_order(blames: [model.Blame]) -> List<model.Blame> { blames.sorted_by(found => "{found}") }

fn check_blames(rules: Rules, design: Design) {
  for index, result in recyclability.assess(rules, design).districts {
    expected = model.blames(rules.tables, rules.tables.districts[index], design)
    expect in_order(blames_in(result)) == in_order(expected)
    expect result.responsible.map(found => -found.lost_grams).is_sorted()
  }
}

test "each loss is blamed on the same parts as in the model" (seed: u16) {
  for (rules, design) in worlds.batch(seed, worlds.world) { check_blames(rules, design) }
}

test "a layered package's losses are blamed on the same parts as in the model" (seed: u16) {
  rules = samples.example_rules()
  for design in worlds.batch(seed, worlds.layered_design) { check_blames(rules, design) }
}

test "losses at stages with many routes are blamed on the same parts as in the model" (seed: u16) {
  for (rules, design) in worlds.batch(seed, worlds.branching_world) { check_blames(rules, design) }
}

fn check_a_stage_per_route(rules: Rules, design: Design) {
  split = recyclability.assess(worlds.with_a_stage_per_route(rules), design)
  for index, result in recyclability.assess(rules, design).districts {
    var blames = blames_in(split.districts[index])
    for edit found in blames {
      if found.fault is :diverts(stage) { found.fault = :diverts(stage.cut('/').0) }
    }

    expect in_order(blames_in(result)) == in_order(blames)
  }
}

test "giving each route a stage of its own changes nothing in the blame but the stages' names" (
  seed: u16,
) {
  for (rules, design) in worlds.batch(seed, worlds.world) { check_a_stage_per_route(rules, design) }
  for (rules, design) in worlds.batch(seed, worlds.branching_world) {
    check_a_stage_per_route(rules, design)
  }
}

// Whether a package of just these parts of one material, all in one piece, is recovered.
fn is_recovered_apart(rules: Rules, parts: [Part]) -> Bool {
  design = samples.bonded(parts.map(part => Part { ..part, covers: none }))
  recyclability.assess(rules, design).districts[0].discarded_grams == 0
}

test "a part is only the misfit if it, or the body that carries it, would be lost without the rest" (
  seed: u16,
) {
  for (rules, design) in worlds.batch(seed, worlds.one_test_world) {
    result = recyclability.assess(rules, design).districts[0]
    if result.discarded_grams == 0 { continue }

    body = model.of_main_material(design.parts)
    victims = design.parts
      .filter(
        part => is_recovered_apart(rules, [part])
          and (body.has(part) or is_recovered_apart(rules, body))
      )
      .map(part => Text(part.name))

    // Whoever sends the piece the wrong way answers for every victim, whatever it's made of.
    for found in result.responsible {
      if found.fault is :diverts(_) {
        expect found.lost_parts == victims
      } else {
        expect found.lost_parts == [found.part] and not victims.has(found.part)
      }
    }
  }
}
