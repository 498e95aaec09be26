import ./samples

// Returns the message for the example rules with one mistake put in them.
fn refusal(from: Str, to: Str) -> Text {
  _ = Rules.read(samples.edited(samples.rules_json, from, to)) catch e { return "{e}" }
  "accepted"
}

test "the example rules are read" {
  tables = samples.example_rules().tables
  expect tables.materials.get("PP") == 0.905
  expect tables.stages[0].routes == [Route { when: :smaller_than(50), to: :discard }]
  expect tables.districts[1].services[0].to == :stage("PET wash")
}

test "a name that refers to nothing is refused" {
  expect refusal(`"liner": ["HDPE"]`, `"liner": ["EVA"]`)
    == `role "liner": there's no material "EVA"`
  expect refusal(`"bond": []`, `"bond": ["weld"]`) == `method "bond": there's no method "weld"`
  expect refusal(`"breaks": ["perforated`, `"breaks": ["torn`)
    == `stage "bale breaker": there's no method "torn shrink fit"`
  expect refusal(`"dissolves": ["wash-off glue"]`, `"dissolves": ["salt"]`)
    == `stage "PET wash": there's no material "salt"`
  expect refusal(`"contains": ["steel"]`, `"contains": ["iron"]`)
    == `stage "magnet": there's no material "iron"`
  expect refusal(`{"stream": "cullet"}`, `{"stream": "sand"}`)
    == `stage "glass crusher": there's no stream "sand"`
  expect refusal(`{"stage": "magnet"}`, `{"stage": "sieve"}`)
    == `stage "bale breaker": there's no stage "sieve"`
  expect refusal(`"paper": 5`, `"card": 5`) == `stream "steel scrap": there's no material "card"`
  expect refusal(`"collects": ["PET"]`, `"collects": ["pet"]`)
    == `district "Valdivia", service "punto limpio": there's no material "pet"`
  expect refusal(`"recovers": ["glass"]`, `"recovers": ["sand"]`)
    == `stream "cullet": there's no material "sand"`
  expect refusal(`{"stage": "bale breaker"}`, `{"stage": "depot"}`)
    == `district "Ñuñoa", service "kerbside": there's no stage "depot"`
}

test "stages can't go round in circles" {
  back = each("magnet", "bale breaker")
  expect refusal(`{"stage": "optical sorter"}`, "\{\"stage\": \"{back}\"}")
    == "stage \"magnet\": leads to stage \"{back}\", which must be listed after it"
}

test "a route can't lead back either" {
  back = each("optical sorter", "magnet")
  expect refusal(`{"stage": "polyolefin wash"}`, "\{\"stage\": \"{back}\"}")
    == "stage \"optical sorter\": leads to stage \"{back}\", which must be listed after it"
}

test "tables that could be read in two ways are refused" {
  expect refusal(`"Putre"`, `"ñuñoa"`) == `district "ñuñoa": is listed twice`
  expect refusal(`"name": "magnet"`, `"name": "PET wash"`) == `stage "PET wash": is listed twice`
  expect refusal(`"name": "B"`, `"name": "a"`) == `grade "a": is listed twice`
  expect refusal(`"paper": 5`, `"steel": 5`)
    == `stream "steel scrap": both recovers and tolerates material "steel"`
}

test "the grades have to fall, and cover every result" {
  expect refusal(`"from_percent": 80`, `"from_percent": 95`)
    == `grade "B": must start lower than the grade before it`
  expect refusal(`"from_percent": 0`, `"from_percent": 1`)
    == "grades: must end with one that starts from 0 percent"
}

test "the best grade for a package that spoils a stream is on the scale, or left out" {
  expect samples.example_rules().tables.best_grade_if_spoiling == "C"
  expect Rules.read(samples.rules_json_allowing(none)).tables.best_grade_if_spoiling is none
  unknown = each("D", "c", "")
  expect Rules.read(samples.rules_json_allowing(unknown)) fails Invalid {
    place: "best_grade_if_spoiling",
    problem: "there's no grade \"{unknown}\"",
  }
}

test "there has to be a district" {
  expect Rules.new(Tables { ..samples.example_rules().tables, districts: [] }) fails Invalid {
    place: "districts",
    ..,
  }
}

test "a misspelled field or a number out of range is refused" {
  expect refusal(`"dissolves"`, `"disolves"`)
    == "stages[3].disolves: line 42: disolves isn't allowed here. Did you mean dissolves?"
  expect refusal(`"PP": 0.905`, `"PP": 0`) == "materials.PP: must be more than 0"
  expect refusal(`"paper": 5`, `"paper": 101`)
    == "streams.steel scrap.tolerates.paper: must be from 0 to 100"
}

fn populations(source: Str) -> List<Int?> {
  Rules.read(source).tables.districts.map(district => district.population)
}

const populated_example: Str = embed "../example/rules-with-populations.json"

test "the example's two sets of rules differ only in their populations" {
  expect Rules.read(populated_example).tables == Rules.read(samples.populated_json()).tables
}

test "every district has a population, or none does" {
  expect populations(samples.rules_json) == [none, none, none]
  expect populations(samples.populated_json("100000000", "1")) == [100_000_000, 1, 2500]

  problem = "needs a population, since another district has one"
  expect populations(samples.populated_json(putre: none)) fails Invalid {
    place: `district "Putre"`,
    problem,
  }

  expect populations(samples.populated_json(nunoa: none, valdivia: each(none, "1"))) fails Invalid {
    place: `district "Ñuñoa"`,
    problem,
  }
}

test "a population that's out of range is refused, even in tables that aren't read from JSON" {
  var tables = Rules.read(samples.populated_json()).tables
  tables.districts[2].population = each(0, -1, 100_000_001, Int.max_value())
  expect Rules.new(tables) fails Invalid {
    place: `district "Putre"`,
    problem: "must have a population from 1 to 100000000",
  }
}

test "a population has to be a whole number" {
  expect populations(
    samples.populated_json(putre: each("2.5", `"2500"`, "true", "null"))
  ) fails Invalid { place: "districts[2].population", .. }
  expect populations(samples.populated_json("null", "null", "null")) fails Invalid {
    place: "districts[0].population",
    ..,
  }
}
