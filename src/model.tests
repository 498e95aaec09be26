// A slow, plain version of the grading. It carries each piece from stage to stage by recursion, and
// shares only types with the real code.
import ./blame { Fault }
import ./design { Attachment, Design, Part }
import ./input { Grams }
import ./recovery { Contamination, Fate }
import ./recyclability { HeldDown, PartResult }
import ./rules { Destination, District, Stage, Tables, Test }
import ./substitution { GradeChange }

// The contaminations are in order of stream, and then of material.
pub data Expected {
  parts: List<PartResult>,
  contaminations: List<Contamination>,
  recovered: Grams,
  grade: Text,
  held_down: HeldDown?,
}

// A piece on its way, with the attachments that no stage on that way has broken.
data Piece { parts: List<Part>, holding: List<Attachment>, service: Text?, visits: List<Visit> }

// A stage, and the parts that it sorted as one piece.
data Visit { stage: Text, parts: List<Part> }

data Ending { part: Part, piece: Piece, fate: Fate }

pub fn expected(tables: Tables, district: District, design: Design) -> Expected {
  endings = endings_of(tables, district, design)
  contaminations = excesses(tables, endings)
  parts = endings.map(ending => PartResult {
    name: ending.part.name,
    material: ending.part.material,
    grams: ending.part.grams,
    service: ending.piece.service,
    stages: ending.piece.visits.map(visit => visit.stage),
    fate: judged(tables, district, ending, contaminations),
  })

  recovered = parts.filter(part => part.fate is :recovered(_)).sum(part => part.grams)
  earned = tables.grades.filter(
    grade => recovered.units * 10_000 >= milligrams(design.parts) * grade.from_percent.units
  )
  allowed = earned.first_where(
    grade => not contaminations.is_empty() and tables.best_grade_if_spoiling == Text(grade.name)
  )
  grade: Text = allowed?.name else earned[0].name
  by = endings
    .filter(
      ending => contaminations.any(
        found => ending.fate == :recovered(found.stream) and ending.part.material == found.material
      )
    )
    .map(ending => Text(ending.part.name))
  held_down = if grade == earned[0].name { none } else { HeldDown { from: earned[0].name, by } }
  Expected { parts, contaminations, recovered, grade, held_down }
}

// The design's grade in each district.
pub fn grades(tables: Tables, design: Design) -> List<Text> {
  tables.districts.map(district => expected(tables, district, design).grade)
}

// How each district's grade moves from the one in `before`, if the design becomes `changed`.
pub fn moves(tables: Tables, before: [Text], changed: Design) -> List<GradeChange> {
  List.filled_by(before.size, index => {
    (district, from) = (tables.districts[index], before[index])
    after = expected(tables, district, changed)
    GradeChange { district: district.name, from, to: after.grade, recovered_grams: after.recovered }
  })
}

// The best grade has rank 0.
pub fn rank(tables: Tables, name: Str) -> Size {
  tables.grades.find_where(grade => grade.name == name) else panic("no such grade")
}

fn endings_of(tables: Tables, district: District, design: Design) -> List<Ending> {
  var endings = List<Ending>()
  for parts in pieces(design.parts, design.attachments) {
    piece = Piece { parts, holding: design.attachments, service: none, visits: [] }
    takers = district.services.filter(service => service.collects.has(heaviest(parts)))
    if takers.min_by(service => service.to == :discard) is some(service) {
      endings += carry(tables, Piece { ..piece, service: service.name }, service.to, service.name)
    } else {
      endings += ended(piece, :left_behind)
    }
  }

  design.parts.flat_map(part => endings.filter(ending => ending.part == part))
}

// A part that reaches a stream is marked as recovered for now, and `judged` has the last word.
fn carry(tables: Tables, piece: Piece, to: Destination, from: Str) -> List<Ending> {
  name = match to {
    :discard => return ended(piece, :rejected(from))
    :stream(stream) => return ended(piece, :recovered(stream))
    :stage(stage) => stage
  }

  stage = stage_named(tables, name)
  holding = piece.holding.filter(attachment => not stage.breaks.has(attachment.method))
  var endings = List<Ending>()
  for part in piece.parts.filter(part => stage.dissolves.has(part.material)) {
    endings += ended(piece.broken_off([part], holding, name), :dissolved(name))
  }

  for parts in pieces(piece.parts.filter(part => not stage.dissolves.has(part.material)), holding) {
    exits = stage.routes.filter(route => passes(tables, route.when, parts)).map(route => route.to)
      + [stage.otherwise]
    endings += carry(tables, piece.broken_off(parts, holding, name), exits[0], name)
  }

  endings
}

fn Piece.broken_off(self, parts: [Part], holding: [Attachment], stage: Str) -> Piece {
  Piece { parts, holding, service: @service, visits: @visits + [Visit { stage, parts }] }
}

fn ended(piece: Piece, fate: Fate) -> List<Ending> {
  piece.parts.map(part => Ending { part, piece, fate })
}

fn stage_named(tables: Tables, name: Str) -> Stage {
  tables.stages.filter(stage => stage.name == name)[0]
}

pub fn are_joined(design: Design, a: Str, b: Str) -> Bool {
  pieces(design.parts, design.attachments)
    .any(piece => piece.any(part => part.name == a) and piece.any(part => part.name == b))
}

fn pieces(parts: [Part], attachments: [Attachment]) -> List<List<Part>> {
  var found: List<List<Part>> = parts.map(part => [part])
  for attachment in attachments {
    a = found.find_where(piece => piece.any(part => part.name == attachment.part)) else continue
    b = found.find_where(piece => piece.any(part => part.name == attachment.to)) else continue
    if a == b { continue }
    joined = found.remove(max(a, b))
    found[min(a, b)] += joined
  }

  found
}

fn passes(tables: Tables, test: Test, piece: [Part]) -> Bool {
  match test {
    :made_of(materials) => materials.has(heaviest(piece))
    :looks_like(materials) => materials.has(most_visible(piece))
    :contains(materials) => materials.any(material => weight_of(piece, material) > 0)
    :floats_in(liquid) => {
      // Every density that the generated worlds use divides this.
      scale = 12_000
      milligrams(piece) * scale
        < liquid.units
          * piece.sum(part => part.grams.units * (scale / tables.materials[part.material].units))
    }
    :smaller_than(hole) => not piece.any(part => part.size_mm >= hole)
  }
}

fn heaviest(piece: [Part]) -> Text {
  names = piece.map(part => part.material).sorted()
  names.filter(name => names.all(other => weight_of(piece, other) <= weight_of(piece, name)))[0]
}

pub fn of_main_material(piece: [Part]) -> List<Part> {
  piece.filter(part => part.material == heaviest(piece))
}

fn most_visible(piece: [Part]) -> Text {
  most = piece.map(part => showing(piece, part.material)).max()
  heaviest(piece.filter(part => showing(piece, part.material) == most))
}

fn showing(piece: [Part], material: Str) -> Int {
  piece.filter(part => part.material == material).sum(part => uncovered(piece, part))
}

fn uncovered(piece: [Part], part: Part) -> Int {
  covers = piece.filter(over => over.covers == Text(part.name))
  max(0, part.surface_cm2.units - covers.sum(over => over.surface_cm2.units))
}

fn excesses(tables: Tables, endings: [Ending]) -> List<Contamination> {
  var found = List<Contamination>()
  for name in tables.streams.keys().sorted() {
    stream = tables.streams[name]
    load = endings.filter(ending => ending.fate == :recovered(name)).map(ending => ending.part)
    for material in tables.materials.keys().sorted() {
      if stream.recovers.has(material) { continue }
      limit_percent = stream.tolerates.get(material) else 0
      if weight_of(load, material) * 10_000 > milligrams(load) * limit_percent.units {
        found.push(Contamination {
          stream: name,
          material,
          grams: Grams.units(weight_of(load, material)),
          stream_grams: Grams.units(milligrams(load)),
          limit_percent,
        })
      }
    }
  }

  found
}

fn judged(
  tables: Tables,
  district: District,
  ending: Ending,
  contaminations: [Contamination],
) -> Fate {
  :recovered(name) = ending.fate else return ending.fate
  if not tables.streams[name].recovers.has(ending.part.material) { return :wrong_stream(name) }
  collected = district.services.flat_map(service => if service.to == :discard {
    []
  } else {
    service.collects
  })

  if not collected.has(ending.part.material) { return :not_collected(name) }
  if contaminations.map(found => found.stream).has(name) { :spoiled(name) } else { ending.fate }
}

pub data Blame { lost: Text, culprit: Text, fault: Fault }

// Who answers for each loss, by the rules in README.md and NOTES.md.
pub fn blames(tables: Tables, district: District, design: Design) -> List<Blame> {
  endings = endings_of(tables, district, design)
  contaminations = excesses(tables, endings)
  endings.flat_map(ending => {
    culprits: List<(Text, Fault)> = match judged(tables, district, ending, contaminations) {
      :recovered(_) => []
      :spoiled(stream) => spoilers(tables, stream, endings, contaminations)
      :left_behind | :rejected(_) => missorters(tables, district, body(ending.piece), ending.piece)
      else => missorters(tables, district, ending.part, ending.piece)
    }

    culprits.map(((culprit, fault)) => Blame { lost: ending.part.name, culprit, fault })
  })
}

fn spoilers(
  tables: Tables,
  stream: Str,
  endings: [Ending],
  contaminations: [Contamination],
) -> List<(Text, Fault)> {
  too_much = contaminations.filter(found => found.stream == stream).map(found => found.material)
  load = endings.filter(ending => ending.fate == :recovered(stream))
  ties = load
    .filter(ending => too_much.has(ending.part.material))
    .flat_map(ending => ties_from([ending.part], ending.piece, tables.streams[stream].recovers))
  var found = List<(Text, Fault)>()
  for ending in load {
    if too_much.has(ending.part.material) {
      found.push((ending.part.name, :contaminates(stream)))
    } else if ties.has(ending.part) {
      found.push((ending.part.name, :holds_contaminant(stream)))
    }
  }

  found
}

// Extends a chain of unwanted parts in every way, and returns those of each that ends at a wanted
// part.
fn ties_from(chain: [Part], piece: Piece, wanted: [Text]) -> List<Part> {
  last = chain[chain.size - 1].name
  piece.parts
    .filter(
      next => not chain.has(next)
        and piece.holding.any(
          joint => (joint.part == last and joint.to == next.name)
            or (joint.part == next.name and joint.to == last)
        )
    )
    .flat_map(next => if wanted.has(next.material) {
      copy chain
    } else {
      ties_from(chain + [next], piece, wanted)
    })
}

fn body(piece: Piece) -> Part {
  piece.parts
    .filter(part => part.material == heaviest(piece.parts))
    .sorted_by(part => (-part.grams, part.name[..]))[0]
}

// A test that a piece was put to, by its stage and its position among that stage's routes.
data Trial { visit: Visit, step: Size, test: Test }

fn trials(tables: Tables, piece: Piece) -> List<Trial> {
  var found = List<Trial>()
  for visit in piece.visits {
    for step, route in stage_named(tables, visit.stage).routes {
      found.push(Trial { visit, step, test: route.when })
      if passes(tables, route.when, visit.parts) { break }
    }
  }

  found
}

// The part goes on alone, in a plant whose stage has lost the routes that come before the trial's.
fn would_be_recovered(tables: Tables, district: District, part: Part, trial: Trial) -> Bool {
  var rest = copy tables
  for edit stage in rest.stages {
    if stage.name == trial.visit.stage { stage.routes.remove_range(0, trial.step) }
  }

  alone = Piece { parts: [part], holding: [], service: none, visits: [] }
  judged(rest, district, carry(rest, alone, :stage(trial.visit.stage), "")[0], []) is :recovered(_)
}

fn missorters(tables: Tables, district: District, part: Part, piece: Piece) -> List<(Text, Fault)> {
  itself: List<(Text, Fault)> = [(part.name, :unrecovered)]
  all_trials = trials(tables, piece)
  trial = all_trials.last_where(trial => would_be_recovered(tables, district, part, trial))
    else return itself
  sorted = trial.visit.parts
  if heaviest(sorted) != part.material
      and passes(tables, trial.test, of_main_material(sorted))
        == passes(tables, trial.test, sorted) {
    return itself
  }

  sorted
    .filter(other => tips(tables, trial.test, sorted, other))
    .map(other => (Text(other.name), Fault.diverts(trial.visit.stage)))
}

pub fn tips(tables: Tables, test: Test, piece: [Part], part: Part) -> Bool {
  match test {
    :made_of(_) => panic("a piece passes this just when a part of its main material does")
    :looks_like(_) => uncovered(piece, part) > 0
      and (part.material == most_visible(piece) or hides(piece, part, heaviest(piece)))
    :contains(materials) => materials.has(part.material)
    :floats_in(liquid) => (tables.materials[part.material] < liquid) == passes(tables, test, piece)
    :smaller_than(hole) => part.size_mm >= hole
  }
}

// The part is of another material, and this one would show most if the part had no surface.
fn hides(piece: [Part], part: Part, material: Str) -> Bool {
  without = piece.map(other => if other == part { Part { ..other, surface_cm2: 0 } } else { other })
  part.material != material and most_visible(without) == material
}

fn weight_of(parts: [Part], material: Str) -> Int {
  milligrams(parts.filter(part => part.material == material))
}

fn milligrams(parts: [Part]) -> Int { parts.sum(part => part.grams.units) }
