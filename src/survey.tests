import ./model
import ./worlds

test "districts that share their journeys still get the model's grades and weights" (seed: u32) {
  // With so many districts, some send the pieces the same way but collect different materials.
  (rules, design) = worlds.world_of(seed, district_count: 40)
  found = marks(rules, Package.new(rules, design))
  expect found.map(mark => (Text(mark.grade.name), mark.recovered))
    == rules.tables.districts
      .map(district => model.expected(rules.tables, district, design))
      .map(expected => (expected.grade, expected.recovered))
}
