// Sample input that the tests share.
import ./design { Area, Attachment, Design, Package, Part, Weight }
import ./input { Length }
import ./redesign { Change, MaterialChange, MethodChange, Omission }
import ./rules { District, Rules, Service }

pub const rules_json: Str = embed "../example/rules.json"
pub const bottle_json: Str = embed "../example/bottle.json"
pub const sleeved_json: Str = embed "../example/sleeved-bottle.json"
const lined_json: Str = embed "../example/lined-bottle.json"

pub fn example_rules() -> Rules { Rules.read(rules_json) }

// The example rules, with another best grade for a package that spoils a stream, or with none.
pub fn rules_json_allowing(best: Str?) -> Text {
  field = if best is some(name) { ", \"best_grade_if_spoiling\": \"{name}\"" } else { "" }
  edited(rules_json, ",\n  \"best_grade_if_spoiling\": \"C\"", field)
}

// The example rules, with these JSON values as the populations. A none leaves the field out.
pub fn populated_json(
  nunoa: Str? = "250000",
  valdivia: Str? = "170000",
  putre: Str? = "2500",
) -> Text {
  var source = Text(rules_json)
  for (name, population) in [("Ñuñoa", nunoa), ("Valdivia", valdivia), ("Putre", putre)] {
    field = "\"name\": \"{name}\","
    source = edited(source, field, "{field} \"population\": {population else continue},")
  }

  source
}

// The example rules, where each district also lists a truck that discards every material.
pub fn rules_with_trucks(are_first: Bool) -> Rules {
  var tables = copy example_rules().tables
  truck = Service { name: "rubbish truck", collects: tables.materials.keys(), to: :discard }
  for edit district in tables.districts {
    district.services.insert(if are_first { 0 } else { district.services.size }, truck)
  }

  Rules.new(tables)
}

// A PET bottle with a PP cap, and a paper label that's stuck on with hot melt.
pub fn bottle() -> Design { Design.read(bottle_json) }

pub fn checked(design: Design) -> Package { Package.new(example_rules(), design) }

pub fn district(name: Str) -> District {
  example_rules().tables.districts.first_where(district => district.name == name)
    else panic("no such district")
}

// The example bottle, with some of its parts made of other materials.
pub fn bottle_with(changes: [(Str, Str)]) -> Design {
  var design = bottle()
  for (name, material) in changes {
    edit part = design.parts.first_where(part => part.name == name) else panic("no such part")
    part.material = material
  }

  design
}

// A PET bottle with a PP cap, in a PVC sleeve that hides nearly all of it.
pub fn sleeved_bottle() -> Design { Design.read(sleeved_json) }

// The example bottle's body of 28 g and 850 cm², with nothing on it.
pub fn bare_bottle() -> Design { loose(bottle().parts[..1]) }

// A PET bottle that's nearly all recovered, though the PVC liner of its cap spoils a stream.
pub fn lined_bottle() -> Design { Design.read(lined_json) }

// A PET tub with a PP lid, which shows a little more than the tub does.
pub fn tub() -> Design {
  open = loose([part("tub", "PET", 15, surface_cm2: 200)])
  attach(open, part("lid", "PP", 5, surface_cm2: 220, role: "cap"), "tub", "screw thread")
}

// A glass jar of 190 g, with a steel lid and a paper label.
pub fn jar(label_grams: Weight = 1) -> Design {
  glass = loose([part("jar", "glass", 190, 80, 300)])
  lidded = attach(glass, part("lid", "steel", 9, 66, 40, "cap"), "jar", "screw thread")
  attach(lidded, part("label", "paper", label_grams, 80, 120, "label", covers: "jar"), "jar")
}

// A PET bottle whose PP pump and sleeve outweigh it.
pub fn light_pump_bottle() -> Design {
  pet = loose([part("bottle", "PET", 10, 90, 300)])
  pumped = attach(pet, part("pump", "PP", 9, 30, 20, "cap"), "bottle", "screw thread")
  wrap(pumped, part("sleeve", "PP", 2, 60, 260))
}

// The design, with the named parts marked as fixed and as optional.
pub fn marked(take design: Design, fixed: [Str] = [], optional: [Str] = []) -> Design {
  for edit part in design.parts {
    part.fixed = fixed.has(part.name)
    part.optional = optional.has(part.name)
  }

  design
}

// Unless it's given a size, the part is large enough to get past the example's screen.
pub fn part(
  name: Str,
  material: Str,
  grams: Weight,
  size_mm: Length = 100,
  surface_cm2: Area = 100,
  role: Str = "body",
  covers: Text? = none,
) -> Part {
  Part { name, role, material, grams, size_mm, surface_cm2, covers }
}

// A design of parts that aren't attached. It's named after the first.
pub fn loose(parts: [Part]) -> Design { Design { name: parts[0].name, parts } }

// The design, with one more part that's attached to one of its own.
pub fn attach(take design: Design, added: Part, to: Str, method: Str = "bond") -> Design {
  design.parts.push(added)
  design.attachments.push(Attachment { part: added.name, to, method })
  design
}

// The design, with a label that's shrunk onto its first part, and covers it.
pub fn wrap(design: Design, label: Part) -> Design {
  under = Text(design.parts[0].name)
  attach(design, Part { ..label, role: "label", covers: under }, under, "shrink fit")
}

// The first part, with each of the others bonded to it.
pub fn bonded(parts: [Part]) -> Design {
  var design = loose(parts[..1])
  for other in parts[1..] { design = attach(design, other, parts[0].name) }
  design
}

pub fn recast(part: Str, instead_of: Str, material: Str) -> Change {
  :material(MaterialChange { part, instead_of, material })
}

// Changes an attachment, which is the sleeve's to the bottle unless it names others.
pub fn refit(instead_of: Str, method: Str, part: Str = "sleeve", to: Str = "bottle") -> Change {
  :method(MethodChange { part, to, instead_of, method })
}

pub fn omit(part: Str) -> Change { :leave_out(Omission { part }) }

// Changes a sample, and makes sure that the change isn't lost to a later edit of the sample.
pub fn edited(sample: Str, from: Str, to: Str) -> Text {
  expect sample.contains(from)
  sample.replace(from, to)
}
