import ./design { Attachment, Design }
import ./recyclability { HeldDown }
import ./samples

test "a grade isn't reached by rounding" {
  rules = samples.example_rules()
  expect award(rules, 950, 1000, spoils_a_stream: false).grade.name == "A"
  expect award(rules, 949.999, 1000, spoils_a_stream: false).grade.name == "B"
}

// The grade in Ñuñoa, Valdivia and Putre, and what holds each down.
fn grades_allowing(best: Str?, design: Design) -> List<(Text, HeldDown?)> {
  recyclability.assess(Rules.read(samples.rules_json_allowing(best)), design).districts
    .map(result => (result.grade, result.held_down))
}

test "a grade is held down only where spoiling a stream lowers it" {
  by_liner = HeldDown { from: "A", by: ["liner"] }
  lined = samples.lined_bottle()
  expect grades_allowing("C", lined) == [("C", by_liner), ("C", by_liner), ("F", none)]
  expect grades_allowing("F", lined) == [("F", by_liner), ("F", by_liner), ("F", none)]
  expect grades_allowing(each(none, "A"), lined) == [("A", none), ("A", none), ("F", none)]
  expect grades_allowing(each("C", "F"), samples.bottle())
    == [("F", none), ("F", none), ("F", none)]
}

test "every contaminant holds a grade down, even one that costs no other part its recovery" {
  // In Valdivia the cap isn't collected, so nothing is lost to the liner or the foil that float
  // with it. The tag is PVC too, but it's left behind.
  var design = samples.lined_bottle()
  design.parts.insert(0, samples.part("foil", "aluminium", 0.001))
  design.parts.push(samples.part("tag", "PVC", 0.001))
  design.attachments.push(Attachment { part: "foil", to: "cap", method: "bond" })
  expect grades_allowing("C", design)[1] == ("C", HeldDown { from: "A", by: ["foil", "liner"] })
}

test "a sleeve that's said to cover a band hides none of the bottle" {
  var design = samples.sleeved_bottle()
  design.parts[2].material = "paper"
  band = samples.part("band", "paper", 0.1, surface_cm2: 10)
  design = samples.attach(design, band, "bottle", "shrink fit")
  expect grades_allowing("C", design)[0] == ("F", none)
  design.parts[2].covers = "band"
  expect grades_allowing("C", design)[0] == ("B", none)
}

test "a liner with no attachment is loose, though nothing of it shows" {
  var design = samples.lined_bottle()
  design.attachments.retain(attachment => attachment.part != "liner")
  expect grades_allowing("C", design) == [("A", none), ("A", none), ("F", none)]
}
