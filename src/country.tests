import ./design { Design }
import ./planning { Aim }
import ./recyclability { Assessment }
import ./rules { District, Tables }
import ./samples
import ./worlds

fn summary(design: Design, source: Str) -> Country? {
  recyclability.assess(Rules.read(source), design).country
}

// The example's scale, with the districts and the people that are given for some of its grades.
fn tallies(counts: [(Str, Int, Int)]) -> List<GradeTally> {
  ["A", "B", "C", "F"].map(grade => {
    (_, districts, population) = counts.first_where(count => count.0 == grade) else (grade, 0, 0)
    GradeTally { grade, districts, population }
  })
}

test "every grade is listed, even one that no district gets" {
  expect summary(samples.bottle(), samples.populated_json()) == Country {
    population: 422_500,
    recovered_grams: 1.302,
    discarded_grams: 30.098,
    grades: tallies([("F", 3, 422_500)]),
  }
}

test "with no populations there's no summary" {
  expect summary(samples.bottle(), samples.rules_json) is none
}

test "a district that's held down counts under the grade that it's held down to" {
  expect summary(samples.lined_bottle(), samples.populated_json()) == Country {
    population: 422_500,
    recovered_grams: 27.834,
    discarded_grams: 1.466,
    grades: tallies([("C", 2, 420_000), ("F", 1, 2500)]),
  }
}

test "the summary is of the design as given, and not of the plan's" {
  rules = Rules.read(samples.populated_json())
  assessment = recyclability.assess(rules, samples.sleeved_bottle(), Aim { grade: "B" })
  expect assessment.country == Country {
    population: 422_500,
    recovered_grams: 0,
    discarded_grams: 22,
    grades: tallies([("F", 3, 422_500)]),
  }

  expect assessment.plan?.changes
    == [samples.recast("sleeve", "PVC", "PP"), samples.refit("shrink fit", "perforated shrink fit")]
}

test "a plan lowers no grade for one person, even to raise it for a hundred million" {
  rules = Rules.read(samples.populated_json("100000000", "1", "1"))
  assessment = recyclability.assess(rules, samples.tub(), Aim { grade: "A" })
  expect assessment.country == Country {
    population: 100_000_002,
    recovered_grams: 5,
    discarded_grams: 15,
    grades: tallies([("C", 1, 1), ("F", 2, 100_000_001)]),
  }

  expect assessment.plan?.changes.is_empty() == true
}

fn largest_country() -> Rules {
  nunoa = samples.district("Ñuñoa")
  districts = List.filled_by(346, index => District {
    ..nunoa,
    name: "comuna {index}",
    population: 100_000_000,
  })

  Rules.new(Tables { ..samples.example_rules().tables, districts })
}

test "346 districts can each have the largest population" {
  expect recyclability.assess(largest_country(), samples.bottle()).country == Country {
    population: 34_600_000_000,
    recovered_grams: 2.2,
    discarded_grams: 29.2,
    grades: tallies([("F", 346, 34_600_000_000)]),
  }
}

fn tray(grams: Grams) -> Design { samples.loose([samples.part("tray", "PET", grams)]) }

test "the heaviest package can be averaged over the largest country" {
  heaviest = Grams.units(Int.max_value())
  expect recyclability.assess(largest_country(), tray(heaviest)).country?.recovered_grams
    == heaviest
}

// A tray is recovered in Ñuñoa and Valdivia, which have 100 people between them, and not in Putre.
fn tray_averages(grams: Grams, putre: Str) -> (Grams, Grams)? {
  found = try summary(tray(grams), samples.populated_json("60", "40", putre))
  (found.recovered_grams, found.discarded_grams)
}

test "each average goes to the nearest milligram" {
  expect tray_averages(0.001, "99") == (0.001, 0)
  expect tray_averages(0.001, "101") == (0, 0.001)
}

test "where both averages end in a half, only the recovered one goes up, so they still add up" {
  expect tray_averages(0.001, "100") == (0.001, 0)
  expect tray_averages(20.001, "100") == (10.001, 10)
  expect tray_averages(20.003, "100") == (10.002, 10.001)
}

// A world of up to five districts, with its rules as they are and with populations.
fn populated_world(seed: u32) -> (Rules, Rules, Design) {
  (rules, design) = worlds.world_of(seed, district_count: 1 + Int(seed) % 5)
  (rules, worlds.populated(rules, seed), design)
}

// A plain model, which averages each weight on its own and goes through the districts for each
// grade.
fn expected(tables: Tables, assessment: Assessment) -> Country {
  people = Map.of(
    tables.districts,
    district => (Text(district.name), district.population else panic("no population")),
  )
  results = assessment.districts
  population = people.values().sum()
  recovered = results.sum(found => found.recovered_grams.units * people[found.district])
  discarded = results.sum(found => found.discarded_grams.units * people[found.district])
  Country {
    population,
    recovered_grams: Grams.units(
      recovered / population + if recovered % population * 2 >= population { 1 } else { 0 }
    ),
    // A half goes down here, since the recovered weight then has one too, and that goes up.
    discarded_grams: Grams.units(
      discarded / population + if discarded % population * 2 > population { 1 } else { 0 }
    ),
    grades: tables.grades.map(grade => {
      graded = results.filter(found => found.grade == grade.name)
      GradeTally {
        grade: grade.name,
        districts: graded.size,
        population: graded.sum(found => people[found.district]),
      }
    }),
  }
}

test "the summary matches the model's" (seed: u16) {
  for (_, populated, design) in worlds.batch(seed, populated_world, count: 10) {
    assessment = recyclability.assess(populated, design)
    expect assessment.country == expected(populated.tables, assessment)
  }
}

test "populations change no result, substitution or plan, and an aim changes no summary" (
  seed: u16,
) {
  set_time_limit(120s)
  for (rules, populated, design) in worlds.batch(seed, populated_world, count: 10) {
    scale = rules.tables.grades
    aim = Aim { grade: scale[Int(seed) % scale.size].name, max_changes: 2 }
    expect recyclability.assess(populated, design, aim) == Assessment {
      ..recyclability.assess(rules, design, aim),
      country: recyclability.assess(populated, design).country,
    }
  }
}
