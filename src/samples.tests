// Sample input that the tests share.
import ./rules { Rules }

pub const rules_json: Str = embed "../example/rules.json"

pub fn example_rules() -> Rules { Rules.read(rules_json) }

// Changes a sample, and makes sure that the change isn't lost to a later edit of the sample.
pub fn edited(sample: Str, from: Str, to: Str) -> Text {
  expect sample.contains(from)
  sample.replace(from, to)
}
