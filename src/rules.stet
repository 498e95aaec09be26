// The tables that the association supplies, and the check that they fit together.
import json { Json }
import ./grading { Grade }
import ./input { Density, Invalid, Length, Name, Share, named }
import ./promises

const max_population = 100_000_000

pub data Tables {
  // Each material, and its density.
  materials: Map<Text, Density>,
  // Each kind of part, such as "cap", and the materials that may be suggested for it.
  roles: Map<Text, List<Text>>,
  // Each way to attach two parts, such as "screw thread", and those that may be suggested instead.
  methods: Map<Text, List<Text>>,
  // A stage can only send pieces to one that's listed after it, so nothing goes round in circles.
  stages: List<Stage>,
  streams: Map<Text, Stream>,
  districts: List<District>,
  // The best grade comes first.
  grades: List<Grade>,
  // The name of the best grade that a package can get in a district where it spoils a stream.
  best_grade_if_spoiling: Text? = none,
}

// A stage first breaks attachments and dissolves materials, and then sorts the pieces that are
// left.
pub data Stage {
  name: Name,
  breaks: List<Text> = [],
  dissolves: List<Text> = [],
  // A piece takes the first route whose test it passes.
  routes: List<Route> = [],
  otherwise: Destination,
}

pub data Route { when: Test, to: Destination }
pub type Destination = stage(Text) | stream(Text) | discard

pub type Test =
  | made_of(List<Text>)     // The material that weighs most is one of these.
  | looks_like(List<Text>)  // The material that shows most is one of these.
  | contains(List<Text>)    // Any part is one of these.
  | floats_in(Density)      // The whole piece is less dense than this.
  | smaller_than(Length)    // Every part would fall through a screen with holes of this size.

// A compatibility table. A material that's in neither list spoils the stream in any amount.
pub data Stream {
  recovers: List<Text>,
  // The most of each material that the stream can take, as a percentage of its weight.
  tolerates: Map<Text, Share> = Map(),
}

pub data District {
  name: Name,
  services: List<Service>,
  // Either every district has one, or none does. Only the country's summary goes by it.
  population: Int? = none,
}

pub data Service { name: Name, collects: List<Text>, to: Destination }

pub Tables is Json
pub District is Json { null_is_none = false }

pub fn District.collects(self, material: Str) -> Bool {
  claim result == promises.is_collected(self, material)

  @services.any(service => service.takes_for_recovery(material))
}

pub fn District.service_for(self, material: Str) -> read Service? {
  // Nothing is thrown away or left behind while a service would take it to a stage or a stream.
  claim (result is some(service) and service.to != :discard)
    == promises.is_collected(self, material)
  claim if result is some(service) { @services.has(service) and service.collects.has(material) }

  @services.first_where(service => service.takes_for_recovery(material))
    else @services.first_where(service => service.collects.has(material))
}

// A service that goes straight to :discard is a rubbish truck. Any other counts, whatever happens
// to a piece later.
fn Service.takes_for_recovery(self, material: Str) -> Bool {
  @to is not :discard and @collects.has(material)
}

// Tables that have been checked, so every name in them refers to something.
pub type Rules { pub readonly tables: Tables }
  // A result gives a stage, a district or a grade by its name, which mustn't be ambiguous.
  claim input.are_distinct(@tables.stages.map(stage => Text(stage.name)))
  claim input.are_distinct(@tables.districts.map(district => Text(district.name)))
  claim input.are_distinct(@tables.grades.map(grade => Text(grade.name)))
  claim grading.is_best_first(@tables.grades)
  claim not @tables.districts.is_empty()
  claim (every district in @tables.districts { district.population is none })
    or every district in @tables.districts { district.population is some(people) and people > 0 }

pub fn Rules.read(source: [u8]) -> Rules fails Invalid { Rules.new(input.decode<Tables>(source)) }

pub fn Rules.new(take tables: Tables) -> Rules fails Invalid {
  tables.check_substitutes()
  tables.check_stages()
  tables.check_streams()
  tables.check_districts()
  tables.check_populations()
  grading.check_scale(tables.grades, tables.best_grade_if_spoiling)
  Rules { tables }
}

fn Tables.check_substitutes(self) {
  for role, materials in @roles { @check_materials(named("role", role), materials) }
  for method, others in @methods { @check_methods(named("method", method), others) }
}

fn Tables.check_stages(self) {
  input.check_distinct("stage", @stages.map(stage => Text(stage.name)))
  for index, stage in @stages {
    place = named("stage", stage.name)
    @check_methods(place, stage.breaks)
    @check_materials(place, stage.dissolves)
    @check_destination(place, stage.otherwise, index + 1)
    for route in stage.routes {
      @check_destination(place, route.to, index + 1)
      match route.when {
        :made_of(materials) | :looks_like(materials) | :contains(materials) =>
          @check_materials(place, materials)
        :floats_in(_) | :smaller_than(_) => {}
      }
    }
  }
}

fn Tables.check_streams(self) {
  for name, stream in @streams {
    place = named("stream", name)
    @check_materials(place, stream.recovers + stream.tolerates.keys())
    if stream.recovers.first_where(material => stream.tolerates.has(material)) is some(both) {
      fail Invalid { place, problem: "both recovers and tolerates {named("material", both)}" }
    }
  }
}

fn Tables.check_districts(self) {
  if @districts.is_empty() {
    fail Invalid { place: "districts", problem: "can't be empty" }
  }

  input.check_distinct("district", @districts.map(district => Text(district.name)))
  for district in @districts {
    for service in district.services {
      place = "{named("district", district.name)}, {named("service", service.name)}"
      @check_materials(place, service.collects)
      @check_destination(place, service.to, 0)
    }
  }
}

fn Tables.check_populations(self) {
  if @districts.all(district => district.population is none) { return }
  for district in @districts {
    place = named("district", district.name)
    population = district.population
      else fail Invalid { place, problem: "needs a population, since another district has one" }
    if not (1 <= population <= max_population) {
      fail Invalid { place, problem: "must have a population from 1 to {max_population}" }
    }
  }
}

fn Tables.check_materials(self, place: Str, materials: [Text]) {
  for material in materials {
    if not @materials.has(material) { fail input.unknown(place, "material", material) }
  }
}

fn Tables.check_methods(self, place: Str, methods: [Text]) {
  for method in methods {
    if not @methods.has(method) { fail input.unknown(place, "method", method) }
  }
}

fn Tables.check_destination(self, place: Str, destination: Destination, first_allowed_stage: Int) {
  match destination {
    :stage(name) => {
      index = @stages.find_where(stage => stage.name == name)
        else fail input.unknown(place, "stage", name)
      if index < first_allowed_stage {
        fail Invalid {
          place,
          problem: "leads to {named("stage", name)}, which must be listed after it",
        }
      }
    }
    :stream(name) => if not @streams.has(name) { fail input.unknown(place, "stream", name) }
    :discard => {}
  }
}
