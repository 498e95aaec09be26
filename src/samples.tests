// Sample input that the tests share.
import ./design { Design, Package, Part, Weight }
import ./rules { Rules }

pub const rules_json: Str = embed "../example/rules.json"
pub const bottle_json: Str = embed "../example/bottle.json"

pub fn example_rules() -> Rules { Rules.read(rules_json) }

// A PET bottle with a PP cap, and a paper label that's stuck on with hot melt.
pub fn bottle() -> Design { Design.read(bottle_json) }

pub fn checked(design: Design) -> Package { Package.new(example_rules(), design) }

// A part that's large enough to get past the example's screen.
pub fn part(name: Str, material: Str, grams: Weight) -> Part {
  Part { name, role: "body", material, grams, size_mm: 100, surface_cm2: 100, covers: none }
}

// Changes a sample, and makes sure that the change isn't lost to a later edit of the sample.
pub fn edited(sample: Str, from: Str, to: Str) -> Text {
  expect sample.contains(from)
  sample.replace(from, to)
}
