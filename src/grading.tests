import ./samples

test "a grade isn't reached by rounding" {
  rules = samples.example_rules()
  expect award(rules, 950, 1000, spoils_a_stream: false).grade.name == "A"
  expect award(rules, 949.999, 1000, spoils_a_stream: false).grade.name == "B"
}
