import ./design { Attachment, Design }
import ./recovery
import ./samples

// Returns the names and faults of the parts that are responsible for the loss of one.
fn blamed(district_name: Str, design: Design, lost: Str) -> List<(Text, Fault)> {
  rules = samples.example_rules()
  district = samples.district(district_name)
  package = samples.checked(design)
  position = design.parts.find_where(part => part.name == lost) else panic("no such part")
  culprits(rules, district, package, recovery.evaluate(rules, district, package), position)
    .map(culprit => (Text(design.parts[culprit.part].name), culprit.fault))
}

fn with_bonded(take design: Design, part: Part, to: Str) -> Design {
  design.parts.push(part)
  design.attachments.push(Attachment { part: part.name, to, method: "bond" })
  design
}

test "a label that spoils a stream is named, with the glue that holds it on" {
  expect blamed("Ñuñoa", samples.bottle(), "bottle")
    == [("label", :contaminates("PET flake")), ("glue", :holds_contaminant("PET flake"))]
  expect blamed("Ñuñoa", samples.bottle(), "cap") == []
}

test "a part that only hangs on a contaminant, or on the bottle, isn't holding it" {
  design =
    with_bonded(samples.bottle(), samples.part("sticker", "PP", 0.1), each("label", "bottle"))
  expect blamed("Valdivia", design, "bottle").map(found => found.0) == ["label", "glue"]
}

test "glue that washed off isn't blamed for a label that sinks anyway" {
  design = samples.bottle_with([("label", "PVC"), ("glue", "wash-off glue")])
  expect blamed("Ñuñoa", design, "bottle") == [("label", :contaminates("PET flake"))]
  expect blamed("Ñuñoa", design, "glue") == [("glue", :unrecovered)]
}

test "two contaminants are both named, though removing either wouldn't help" {
  design = samples.bottle_with([("cap", "aluminium"), ("label", "PVC"), ("glue", "wash-off glue")])
  expect blamed("Ñuñoa", design, "bottle").map(found => found.0) == ["cap", "label"]
}

test "a sleeve that fools the optical sorter answers for the whole piece" {
  expect blamed("Ñuñoa", samples.sleeved_bottle(), each("bottle", "cap", "sleeve"))
    == [("sleeve", :diverts("optical sorter"))]
}

test "a steel cap that pulls its bottle into the scrap is named" {
  expect blamed("Ñuñoa", samples.bottle_with([("cap", "steel")]), "bottle")
    == [("cap", :diverts("magnet"))]
}

test "a liner that sinks its cap is named, though the cap alone would never get that far" {
  design = with_bonded(samples.bottle(), samples.part("liner", "aluminium", 0.5), "cap")
  expect blamed("Ñuñoa", design, "cap") == [("liner", :diverts("PET wash"))]
}

test "a bottle isn't blamed for carrying off its label" {
  design = samples.bottle_with([("label", "PP")])
  expect blamed("Ñuñoa", design, "label") == [("label", :unrecovered)]
}

test "a body that isn't collected answers for what's attached to it" {
  expect blamed("Ñuñoa", samples.bottle_with([("bottle", "PVC")]), "cap")
    == [("bottle", :unrecovered)]
}

test "a cap that isn't collected answers for itself" {
  expect blamed("Valdivia", samples.bottle(), "cap") == [("cap", :unrecovered)]
}
