// Follows a package's parts through one district's collection, sorting and washing.
import graph
import ./design { Link, Package, Part }
import ./rules { Destination, District, Rules, Service, Stage }
import ./sorting

pub type Place = uncollected | dissolved | sent(Destination)

pub data Journey {
  service: Text?,
  // The positions of the stages that the part has been through.
  stages: List<Size>,
  place: Place,
}

// For each part, a number that it shares with just the parts in its piece.
pub type Grouping = List<Size>

pub data Trace {
  // One for each part.
  journeys: List<Journey>,
  // The attachments that no stage has broken.
  intact: List<Link>,
  // The pieces that each stage sorted, by its position.
  sorted_pieces: Map<Size, Grouping>,
}

pub fn follow(rules: Rules, district: District, package: Package) -> Trace {
  claim result.journeys.size == package.parts.size
  claim every link in package.links {
    travel_together(rules.tables.stages, package, link, result.journeys)
  }

  var trace = collect(district, package)
  for index in 0..rules.tables.stages.size { trace.pass_through(rules, package, index) }

  trace
}

// Two attached parts take the same service, and the same stages up to and including the first that
// breaks their attachment. If none does, they end in the same place.
pub spec fn travel_together(
  stages: [Stage],
  package: Package,
  link: Link,
  journeys: [Journey],
) -> Bool {
  journeys[link.from] == journeys[link.to]
    or were_parted(stages, package, link, journeys[link.from], journeys[link.to])
}

// Parts that are still attached have had the same journey, and a stage parted all the others.
spec fn is_consistent(stages: [Stage], package: Package, trace: Trace) -> Bool {
  trace.journeys.size == package.parts.size
    and (every link in trace.intact {
      link.from < package.parts.size
        and link.to < package.parts.size
        and trace.journeys[link.from] == trace.journeys[link.to]
    })
    and every link in package.links {
      trace.intact.has(link)
        or were_parted(stages, package, link, trace.journeys[link.from], trace.journeys[link.to])
    }
}

spec fn were_parted(stages: [Stage], package: Package, link: Link, a: Journey, b: Journey) -> Bool {
  a.service == b.service and any step, index in a.stages {
    step < b.stages.size
      and a.stages[..step + 1] == b.stages[..step + 1]
      and index < stages.size
      and can_part(stages[index], package, link)
  }
}

spec fn can_part(stage: Stage, package: Package, link: Link) -> Bool {
  stage.breaks.has(link.method) or any material in stage.dissolves {
    material == package.parts[link.from].material or material == package.parts[link.to].material
  }
}

// Nobody takes a package apart at home, so each piece goes whole to the service for its main
// material.
fn collect(district: District, package: Package) -> Trace {
  claim result.intact == package.links and result.journeys.size == package.parts.size
  claim every link in package.links { result.journeys[link.from] == result.journeys[link.to] }

  grouping = group(package.parts.size, package.links)
  starts = for_each_piece(package, grouping, piece => {
    match district.service_for(sorting.main_material(piece)) {
      some(service) => Journey { service: service.name, stages: [], place: :sent(service.to) }
      none => Journey { service: none, stages: [], place: :uncollected }
    }
  })

  Trace {
    journeys: grouping.map(piece => starts[piece]),
    intact: package.links,
    sorted_pieces: Map(),
  }
}

// The materials that decide which services a package's pieces take. survey.stet relies on a
// district having no other say in a journey.
pub fn main_materials(package: Package) -> List<Text> {
  grouping = group(package.parts.size, package.links)
  Set.of(for_each_piece(package, grouping, piece => sorting.main_material(piece)).values()).keys()
}

fn Trace.pass_through(edit self, rules: Rules, package: Package, index: Size) {
  proved require is_consistent(rules.tables.stages, package, self)
  claim is_consistent(rules.tables.stages, package, self)

  stage = rules.tables.stages[index]
  if not @journeys.any(journey => journey.is_at(stage)) { return }

  @intact =
    @intact.filter(link => not (@journeys[link.from].is_at(stage) and breaks(stage, package, link)))
  grouping = group(package.parts.size, @intact)
  exits = for_each_piece(package, grouping, piece => sorting.destination(rules, stage, piece))
  for position, edit journey in @journeys {
    if not journey.is_at(stage) { continue }
    journey.stages.push(index)
    journey.place = if stage.dissolves.has(package.parts[position].material) {
      :dissolved
    } else {
      :sent(exits[grouping[position]])
    }
  }

  @sorted_pieces[index] = grouping
}

pub fn Journey.ends_in(self, stream: Str) -> Bool {
  @place is :sent(:stream(name)) and name == stream
}

// The name of the last stage, or else of the service, that handled a part.
pub fn Journey.last_stop(self, rules: Rules) -> Text {
  if @stages.last() is some(index) { return rules.tables.stages[index].name }
  @service else panic("the part was collected")
}

fn Journey.is_at(self, stage: Stage) -> Bool {
  @place is :sent(:stage(name)) and name == stage.name
}

// A part that dissolves lets go of everything that it was attached to.
fn breaks(stage: Stage, package: Package, link: Link) -> Bool {
  stage.breaks.has(link.method)
    or stage.dissolves.has(package.parts[link.from].material)
    or stage.dissolves.has(package.parts[link.to].material)
}

pub fn group(part_count: Size, links: [Link]) -> Grouping {
  claim result.size == part_count
  claim every link in links {
    if link.from < part_count and link.to < part_count { result[link.from] == result[link.to] }
  }

  var pieces = graph.UnionFind.new()
  for position, link in links {
    invariant every done in links[..position] {
      pieces.smallest_in_set(done.from) == pieces.smallest_in_set(done.to)
    }

    _ = pieces.union(link.from, link.to)
  }

  pieces.labels(part_count)
}

fn for_each_piece<T: Owned>(
  package: Package,
  grouping: Grouping,
  decide: fn([Part]) -> T,
) -> Map<Size, T> {
  var pieces = Map<Size, List<Part>>()
  for position, part in package.parts { pieces.get_or_insert(grouping[position], []).push(part) }
  Map.of_pairs(pieces.map((piece, parts) => (piece, decide(parts))))
}
