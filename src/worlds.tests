// Makes up small rules and designs from a seed. They use few values, so that ties are common.
import random { Rng }
import ./design { Area, Attachment, Design, Part, Weight }
import ./grading { Grade }
import ./input { Density, Length, Name, Share }
import ./model
import ./rules { Destination, District, Route, Rules, Service, Stage, Stream, Tables, Test }

const materials: List<Text> = ["PET", "PP", "PVC", "gum"]
const methods: List<Text> = ["screw", "bond", "clip"]
const streams: List<Text> = ["clear", "mixed"]
const densities: List<Density> = [0.8, 1, 1.2, 1.5]
const sizes: List<Length> = [10, 50, 90]
const weights: List<Weight> = [0.001, 1, 1, 2, 8, 18]
const areas: List<Area> = [0, 10, 20, 40]
const body_areas: List<Area> = [40, 50, 60, 80]
const limits: List<Share> = [0, 10, 50, 100]
const grade_names: List<Name> = ["A+", "A", "B", "2", "10"]
const thresholds: List<Share> = [100, 90, 50, 0.01, 0]
const populations: List<Int> = [1, 1, 1, 2, 3, 2500, 100_000_000]

// The worlds that a test tries for one of its seeds. No two seeds share a world.
pub fn batch<T: Owned, E>(seed: u16, make: fn(u32) -> T fails E, count: Size = 20) -> List<T> {
  List.filled_by(count, number => make(u32(Int(seed) * count + number)))
}

pub fn world(seed: u32) -> (Rules, Design) { world_of(seed, district_count: 2) }

pub fn world_of(seed: u32, district_count: Size) -> (Rules, Design) {
  var rng = random.new(u64(seed))
  rules = Rules.new(some_tables(edit rng, district_count)) catch e { panic("{e}") }
  (rules, some_design(edit rng))
}

// A world whose stages have many routes, and whose package is all one piece and is always
// collected. The others seldom give a lost part a second chance at one stage.
pub fn branching_world(seed: u32) -> (Rules, Design) {
  var rng = random.new(u64(seed)), tables = some_tables(edit rng, 1)
  tables.districts[0].services = [kerbside()]
  stage_count = tables.stages.size
  for index, edit stage in tables.stages {
    for _ in 0..3 { stage.routes.push(some_route(edit rng, index, stage_count)) }
  }

  rules = Rules.new(tables) catch e { panic("{e}") }
  (rules, some_piece(edit rng))
}

// A world with just one test, which decides whether all of a one-piece package is recovered or
// none.
pub fn one_test_world(seed: u32) -> (Rules, Design) {
  var rng = random.new(u64(seed)), tables = some_tables(edit rng, 1)
  var exits: List<Destination> = [:stream("clear"), :stream("mixed")]
  rng.shuffle(edit exits)
  route = Route { when: some_test(edit rng), to: exits[0] }
  tables.stages = [Stage { name: "stage 0", routes: [route], otherwise: exits[1] }]
  tables.streams["clear"] = Stream { recovers: materials }
  tables.streams["mixed"] = Stream { recovers: [] }
  tables.districts[0].services = [kerbside()]
  rules = Rules.new(tables) catch e { panic("{e}") }
  (rules, some_piece(edit rng))
}

fn kerbside() -> Service {
  Service { name: "kerbside", collects: materials, to: :stage("stage 0") }
}

// The same plant, with a stage for each route. "sorter" goes on to "sorter/1", "sorter/2" and so
// on.
pub fn with_a_stage_per_route(rules: Rules) -> Rules {
  var stages = List<Stage>()
  for stage in rules.tables.stages {
    stages.push(Stage { ..stage, routes: stage.routes.first_items(1) })
    for step in 1..stage.routes.size {
      name: Name = "{stage.name}/{step}"
      stages[stages.size - 1].otherwise = :stage(name)
      stages.push(Stage { name, routes: [stage.routes[step]], otherwise: stage.otherwise })
    }
  }

  Rules.new(Tables { ..rules.tables, stages }) catch e { panic("{e}") }
}

// The same rules, with a population for each district.
pub fn populated(rules: Rules, seed: u32) -> Rules {
  var rng = random.new(u64(seed)), tables = copy rules.tables
  for edit district in tables.districts { district.population = one_of(edit rng, populations) }
  Rules.new(tables) catch e { panic("{e}") }
}

// The same rules, with none of the services that go straight to :discard.
pub fn without_trucks(rules: Rules) -> Rules {
  var tables = copy rules.tables
  for edit district in tables.districts {
    district.services.retain(service => service.to != :discard)
  }

  Rules.new(tables) catch e { panic("{e}") }
}

// The same rules, with up to three more such services anywhere in each district's list.
pub fn with_trucks(rules: Rules, seed: u32) -> Rules {
  var rng = random.new(u64(seed)), tables = copy rules.tables
  for edit district in tables.districts {
    for number in 0..rng.below(4) {
      truck = Service {
        name: "truck {number}",
        collects: some_of(edit rng, materials, 65),
        to: :discard,
      }

      district.services.insert(rng.below(district.services.size + 1), truck)
    }
  }

  Rules.new(tables) catch e { panic("{e}") }
}

// One piece of the example's materials, in which most parts cover another. The worlds seldom have
// so many layers.
pub fn layered_design(seed: u32) -> Design {
  var rng = random.new(u64(seed))
  parts = List.filled_by(2 + rng.below(5), index => Part {
    name: "part {index}",
    role: "liner",
    material: one_of(edit rng, ["PET", "PP", "PVC", "paper"]),
    grams: one_of(edit rng, weights),
    size_mm: 90,
    surface_cm2: one_of(edit rng, if index == 0 { body_areas } else { areas }),
    covers: if index > 0 and rng.below(4) > 0 { "part {rng.below(index)}" } else { none },
  })

  attachments =
    parts[1..].map(part => Attachment { part: part.name, to: "part 0", method: "shrink fit" })
  Design { name: "layers", parts, attachments }
}

fn some_tables(edit rng: Rng, district_count: Size) -> Tables {
  stage_count = 1 + rng.below(4)
  grades = some_scale(edit rng)
  Tables {
    materials: Map.of(materials, material => (material, one_of(edit rng, densities))),
    roles: Map.of(["body", "trim"], role => (Text(role), some_of(edit rng, materials, 50))),
    methods: Map.of(methods, method => (method, some_of(edit rng, methods, 50))),
    stages: List.filled_by(stage_count, index => some_stage(edit rng, index, stage_count)),
    streams: Map.of(streams, name => (name, some_stream(edit rng))),
    districts: List.filled_by(district_count, index => some_district(edit rng, index, stage_count)),
    grades,
    best_grade_if_spoiling: grades.get(rng.below(grades.size + 1)).map(grade => Text(grade.name)),
  }
}

// The names are shuffled, since nothing about a name says how good a grade is.
fn some_scale(edit rng: Rng) -> List<Grade> {
  var names = copy grade_names
  rng.shuffle(edit names)
  starts = thresholds.filter(start => start == 0 or rng.below(4) > 0)
  List.filled_by(starts.size, rank => Grade { name: names[rank], from_percent: starts[rank] })
}

fn some_stage(edit rng: Rng, index: Int, stage_count: Int) -> Stage {
  Stage {
    name: "stage {index}",
    breaks: some_of(edit rng, methods, 30),
    dissolves: some_of(edit rng, materials, 8),
    routes: List.filled_by(rng.below(3), _ => some_route(edit rng, index, stage_count)),
    otherwise: some_destination(edit rng, index + 1, stage_count),
  }
}

fn some_route(edit rng: Rng, index: Int, stage_count: Int) -> Route {
  Route { when: some_test(edit rng), to: some_destination(edit rng, index + 1, stage_count) }
}

fn some_test(edit rng: Rng) -> Test {
  match rng.below(5) {
    0 => :made_of(some_of(edit rng, materials, 40))
    1 => :looks_like(some_of(edit rng, materials, 40))
    2 => :contains(some_of(edit rng, materials, 30))
    3 => :floats_in(one_of(edit rng, densities))
    else => :smaller_than(one_of(edit rng, sizes))
  }
}

fn some_destination(edit rng: Rng, first_stage: Int, stage_count: Int) -> Destination {
  if first_stage < stage_count and rng.below(4) > 0 {
    return :stage("stage {first_stage + rng.below(stage_count - first_stage)}")
  }

  if rng.below(5) == 0 { :discard } else { :stream(one_of(edit rng, streams)) }
}

fn some_stream(edit rng: Rng) -> Stream {
  recovers = some_of(edit rng, materials, 55)
  tolerated = some_of(edit rng, materials, 60).filter(material => not recovers.has(material))
  Stream {
    recovers,
    tolerates: Map.of(tolerated, material => (material, one_of(edit rng, limits))),
  }
}

fn some_district(edit rng: Rng, index: Int, stage_count: Int) -> District {
  services = List.filled_by(1 + rng.below(2), number => Service {
    name: "service {number}",
    collects: some_of(edit rng, materials, 65),
    to: some_destination(edit rng, 0, stage_count),
  })

  District { name: "district {index}", services }
}

fn some_design(edit rng: Rng) -> Design {
  count = 1 + rng.below(6)
  parts = List.filled_by(count, index => Part {
    name: "part {index}",
    role: if rng.below(2) == 0 { "body" } else { "trim" },
    material: one_of(edit rng, materials),
    grams: one_of(edit rng, weights),
    size_mm: one_of(edit rng, sizes),
    surface_cm2: one_of(edit rng, areas),
    covers: if index > 0 and rng.below(2) == 0 { "part {rng.below(index)}" } else { none },
  })

  var attachments = List<Attachment>()
  for from in 0..count {
    for to in 0..count {
      if from != to and rng.below(count + 1) == 0 {
        attachments.push(Attachment {
          part: "part {from}",
          to: "part {to}",
          method: one_of(edit rng, methods),
        })
      }
    }
  }

  // A part has to be joined to the one that it covers, so a loose one is mended in either way.
  var design = Design { name: "package", parts, attachments }
  for index, part in parts {
    under = part.covers else continue
    if model.are_joined(design, part.name, under) { continue }
    if rng.below(2) == 0 {
      design.parts[index].covers = none
    } else {
      method = one_of(edit rng, methods)
      design.attachments.push(Attachment { part: part.name, to: under, method })
    }
  }

  for edit part in design.parts {
    part.fixed = rng.below(5) == 0
    part.optional = rng.below(3) == 0
  }

  design
}

// A design whose parts are all joined.
fn some_piece(edit rng: Rng) -> Design {
  var design = some_design(edit rng)
  for index in 1..design.parts.size {
    method = one_of(edit rng, methods)
    design.attachments.push(Attachment { part: "part {index}", to: "part 0", method })
  }

  design
}

fn one_of<T: Copy + Owned>(edit rng: Rng, choices: [T]) -> T { choices[rng.below(choices.size)] }

fn some_of(edit rng: Rng, choices: [Text], percent: Int) -> List<Text> {
  choices.filter(_ => rng.below(100) < percent)
}
