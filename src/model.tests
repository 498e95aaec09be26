// A slow, plain version of the grading. It carries each piece from stage to stage by recursion, and
// shares only types with the real code.
import ./design { Attachment, Design, Part }
import ./input { Grams }
import ./recovery { Contamination, Fate }
import ./recyclability { PartResult }
import ./rules { Destination, District, Tables, Test }

// The contaminations are in order of stream, and then of material.
pub data Expected {
  parts: List<PartResult>,
  contaminations: List<Contamination>,
  recovered: Grams,
  grade: Text,
}

data Ending { part: Part, stages: List<Text>, fate: Fate }

pub fn expected(tables: Tables, district: District, design: Design) -> Expected {
  var endings = List<Ending>(), services = Map<Text, Text>()
  for piece in pieces(design.parts, design.attachments) {
    if district.services.first_where(service => service.collects.has(heaviest(piece)))
        is some(service) {
      endings += carry(tables, piece, design.attachments, service.to, service.name, [])
      for part in piece { services[part.name] = service.name }
    } else {
      endings += piece.map(part => Ending { part, stages: [], fate: :left_behind })
    }
  }

  contaminations = excesses(tables, endings)
  parts = design.parts
    .flat_map(part => endings.filter(ending => ending.part == part))
    .map(ending => PartResult {
      name: ending.part.name,
      material: ending.part.material,
      grams: ending.part.grams,
      service: services.get(ending.part.name),
      stages: ending.stages,
      fate: judged(tables, district, ending, contaminations),
    })

  recovered = parts.filter(part => part.fate is :recovered(_)).sum(part => part.grams)
  earned = tables.grades.filter(
    grade => recovered.units * 10_000 >= milligrams(design.parts) * grade.from_percent.units
  )
  Expected { parts, contaminations, recovered, grade: earned[0].name }
}

// A part that reaches a stream is marked as recovered for now, and `judged` has the last word.
fn carry(
  tables: Tables,
  piece: [Part],
  attachments: [Attachment],
  to: Destination,
  from: Str,
  visited: [Text],
) -> List<Ending> {
  name = match to {
    :discard => return piece.map(part => Ending { part, stages: visited, fate: :rejected(from) })
    :stream(stream) =>
      return piece.map(part => Ending { part, stages: visited, fate: :recovered(stream) })
    :stage(stage) => stage
  }

  stage = tables.stages.filter(stage => stage.name == name)[0]
  stages: List<Text> = visited + [name]
  holding = attachments.filter(attachment => not stage.breaks.has(attachment.method))
  var endings = piece
    .filter(part => stage.dissolves.has(part.material))
    .map(part => Ending { part, stages, fate: :dissolved(name) })
  for smaller in pieces(piece.filter(part => not stage.dissolves.has(part.material)), holding) {
    exits = stage.routes.filter(route => passes(tables, route.when, smaller)).map(route => route.to)
      + [stage.otherwise]
    endings += carry(tables, smaller, holding, exits[0], name, stages)
  }

  endings
}

fn pieces(parts: [Part], attachments: [Attachment]) -> List<List<Part>> {
  var found: List<List<Part>> = parts.map(part => [part])
  for attachment in attachments {
    a = found.find_where(piece => piece.any(part => part.name == attachment.part)) else continue
    b = found.find_where(piece => piece.any(part => part.name == attachment.to)) else continue
    if a == b { continue }
    joined = found.remove(max(a, b))
    found[min(a, b)] += joined
  }

  found
}

fn passes(tables: Tables, test: Test, piece: [Part]) -> Bool {
  match test {
    :made_of(materials) => materials.has(heaviest(piece))
    :looks_like(materials) => {
      most = piece.map(part => showing(piece, part.material)).max()
      materials.has(heaviest(piece.filter(part => showing(piece, part.material) == most)))
    }
    :contains(materials) => materials.any(material => weight_of(piece, material) > 0)
    :floats_in(liquid) => {
      // Every density that the generated worlds use divides this.
      scale = 12_000
      milligrams(piece) * scale
        < liquid.units
          * piece.sum(part => part.grams.units * (scale / tables.materials[part.material].units))
    }
    :smaller_than(hole) => not piece.any(part => part.size_mm >= hole)
  }
}

fn heaviest(piece: [Part]) -> Text {
  names = piece.map(part => part.material).sorted()
  names.filter(name => names.all(other => weight_of(piece, other) <= weight_of(piece, name)))[0]
}

fn showing(piece: [Part], material: Str) -> Int {
  piece
    .filter(part => part.material == material)
    .sum(
      part => max(
        0,
        part.surface_cm2.units - piece
          .filter(over => over.covers == Text(part.name))
          .sum(over => over.surface_cm2.units),
      )
    )
}

fn excesses(tables: Tables, endings: [Ending]) -> List<Contamination> {
  var found = List<Contamination>()
  for name in tables.streams.keys().sorted() {
    stream = tables.streams[name]
    load = endings.filter(ending => ending.fate == :recovered(name)).map(ending => ending.part)
    for material in tables.materials.keys().sorted() {
      if stream.recovers.has(material) { continue }
      limit_percent = stream.tolerates.get(material) else 0
      if weight_of(load, material) * 10_000 > milligrams(load) * limit_percent.units {
        found.push(Contamination {
          stream: name,
          material,
          grams: Grams.units(weight_of(load, material)),
          stream_grams: Grams.units(milligrams(load)),
          limit_percent,
        })
      }
    }
  }

  found
}

fn judged(
  tables: Tables,
  district: District,
  ending: Ending,
  contaminations: [Contamination],
) -> Fate {
  :recovered(name) = ending.fate else return ending.fate
  if not tables.streams[name].recovers.has(ending.part.material) { return :wrong_stream(name) }
  if not district.services.flat_map(service => service.collects).has(ending.part.material) {
    return :not_collected(name)
  }

  if contaminations.map(found => found.stream).has(name) { :spoiled(name) } else { ending.fate }
}

fn weight_of(parts: [Part], material: Str) -> Int {
  milligrams(parts.filter(part => part.material == material))
}

fn milligrams(parts: [Part]) -> Int { parts.sum(part => part.grams.units) }
