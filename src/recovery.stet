// Judges each stream that a package's parts reach, and grades the package by what's recovered.
import ./design { Package, Part }
import ./grading { Award, Grade }
import ./input { Grams, Share }
import ./journey { Journey, Trace }
import ./promises { can_take, is_clean, is_excess, is_judged, is_listed, load_in, verdict }
import ./rules { District, Rules, Stream }

// What became of a part. The text is the name of the stream or the stage where it ended.
pub type Fate =
  | recovered(Text)
  | left_behind  // No service takes the piece that it's in.
  | dissolved(Text)
  | rejected(Text)       // This names the service, if the piece was discarded before any stage.
  | wrong_stream(Text)   // The stream doesn't recover its material.
  | not_collected(Text)  // The stream recovers its material, but the district doesn't collect it.
  | spoiled(Text)        // It would have been recovered, but the stream is contaminated.

// More of a material than a stream can take.
pub data Contamination {
  stream: Text,
  material: Text,
  grams: Grams,
  stream_grams: Grams,
  limit_percent: Share,
}

pub data Outcome {
  trace: Trace,
  contaminations: List<Contamination>,
  // One for each part.
  fates: List<Fate>,
  recovered: Grams,
  discarded: Grams,
  // The grade that the recovered weight earns, and the one that the package gets.
  earned: Grade,
  grade: Grade,
}

pub fn evaluate(rules: Rules, district: District, package: Package) -> Outcome {
  claim result.fates.size == package.parts.size
  claim result.trace.journeys.size == package.parts.size
  claim result.recovered + result.discarded == package.grams
  claim result.recovered
    == range_list(0, package.parts.size)
      .sum(position => if result.fates[position] is :recovered(_) {
        Grams(package.parts[position].grams)
      } else {
        0
      })

  // A part is recovered exactly when nothing stands in its way.
  claim every position, part in package.parts {
    (result.fates[position] is :recovered(_))
      == (result.trace.journeys[position].place is :sent(:stream(name))
        and rules.tables.streams.get(name) is some(stream)
        and stream.recovers.has(part.material)
        and promises.is_collected(district, part.material)
        and is_clean(stream, arrivals(name, package.parts, result.trace.journeys)))
  }

  claim promises.is_earned(rules.tables.grades, result.earned.name, result.recovered, package.grams)
  claim result.has_allowed_grade(rules)
  claim rules.tables.grades.has(result.grade)
  claim result.keeps_parts_together(rules, package)
  claim result.fates_match_journeys()
  claim is_judged(rules, district, package.parts, result.fates, result.contaminations)

  trace = journey.follow(rules, district, package)
  contaminations = find_contaminations(rules, package.parts, trace.journeys)
  fates = List.filled_by(
    package.parts.size,
    position => fate_of(
      rules,
      district,
      contaminations,
      package.parts[position],
      trace.journeys[position],
    ),
  )

  prove every name: Text {
    arrivals(name, package.parts, trace.journeys) == load_in(name, package.parts, fates)
  }

  var recovered: Grams = 0, discarded: Grams = 0
  for position, part in package.parts {
    invariant recovered + discarded == package.parts[..position].sum(done => done.grams)

    if fates[position] is :recovered(_) { recovered += part.grams } else { discarded += part.grams }
  }

  spoils_a_stream = not contaminations.is_empty()
  Award { earned, grade } = grading.award(rules, recovered, package.grams, spoils_a_stream)
  Outcome { trace, contaminations, fates, recovered, discarded, earned, grade }
}

// The grade and the recovered weight that `evaluate` gives, for claims that compare two packages.
pub spec fn grade_in(rules: Rules, district: District, package: Package) -> Text {
  opaque
  if evaluate(rules, district, package) returns _ {
    evaluate(rules, district, package).grade.name
  } else {
    ""
  }
}

pub spec fn recovered_in(rules: Rules, district: District, package: Package) -> Grams {
  opaque
  if evaluate(rules, district, package) returns _ {
    evaluate(rules, district, package).recovered
  } else {
    0
  }
}

pub spec fn Outcome.has_allowed_grade(self, rules: Rules) -> Bool {
  grading.is_allowed(rules, @earned, @grade, not @contaminations.is_empty())
}

pub spec fn Outcome.keeps_parts_together(self, rules: Rules, package: Package) -> Bool {
  journeys = @trace.journeys
  journeys.size == @fates.size == package.parts.size and every link in package.links {
    journey.travel_together(rules.tables.stages, package, link, journeys)
      and if journeys[link.from] == journeys[link.to] {
        promises.is_same_place(@fates[link.from], @fates[link.to])
      }
  }
}

pub spec fn Outcome.fates_match_journeys(self) -> Bool {
  @trace.journeys.size == @fates.size and every position, fate in @fates {
    promises.stream_of(fate)
      == if @trace.journeys[position].place is :sent(:stream(name)) { name } else { none }
  }
}

// The parts whose journeys end in a stream.
spec fn arrivals(stream: Text, parts: [Part], journeys: [Journey]) -> [Part] {
  range_list(0, min(parts.size, journeys.size))
    .filter(position => journeys[position].place is :sent(:stream(name)) and name == stream)
    .map(position => parts[position])
}

fn find_contaminations(rules: Rules, parts: [Part], journeys: [Journey]) -> List<Contamination> {
  proved require journeys.size == parts.size
  claim every found in result {
    rules.tables.streams.get(found.stream) is some(stream)
      and is_excess(stream, arrivals(found.stream, parts, journeys), found)
  }

  claim every name, stream in rules.tables.streams {
    misses_nothing(result, name, stream, arrivals(name, parts, journeys))
  }

  claim every name, stream in rules.tables.streams {
    result.any(found => found.stream == name)
      == not is_clean(stream, arrivals(name, parts, journeys))
  }

  var found = List<Contamination>()
  for name, stream in rules.tables.streams {
    invariant every earlier in found {
      rules.tables.streams.get(earlier.stream) is some(table)
        and is_excess(table, arrivals(earlier.stream, parts, journeys), earlier)
    }

    invariant every other, table in rules.tables.streams {
      _rest.has(other) or misses_nothing(found, other, table, arrivals(other, parts, journeys))
    }

    found.append(judge(name, stream, load_of(name, parts, journeys)))
  }

  found
}

spec fn misses_nothing(
  contaminations: [Contamination],
  name: Text,
  stream: Stream,
  load: [Part],
) -> Bool {
  every part in load {
    can_take(stream, load, part.material) or is_listed(contaminations, name, part.material)
  }
}

// The parts that end in a stream.
fn load_of(stream: Str, parts: [Part], journeys: [Journey]) -> List<Part> {
  claim result == arrivals(stream, parts, journeys)

  var load = List<Part>()
  for position, part in parts {
    if journeys[position].ends_in(stream) { load.push(part) }
  }

  load
}

fn judge(name: Str, stream: Stream, load: [Part]) -> List<Contamination> {
  claim every found in result { found.stream == name and is_excess(stream, load, found) }
  claim misses_nothing(result, name, stream, load)

  materials = Set.of(load.map(part => part.material)).keys()
  materials.filter_map(material => excess(name, stream, load, material))
}

fn excess(name: Str, stream: Stream, load: [Part], material: Text) -> Contamination? {
  claim (result is none) == can_take(stream, load, material)
  claim if result is some(found) { found.stream == name and found.material == material }

  if stream.recovers.has(material) { return none }
  grams = load.sum(part => if part.material == material { Grams(part.grams) } else { 0 })
  stream_grams = load.sum(part => part.grams)
  limit_percent = stream.tolerates.get(material) else 0
  if input.compare_share(grams, stream_grams, limit_percent) <= 0 { return none }
  Contamination { stream: name, material, grams, stream_grams, limit_percent }
}

fn fate_of(
  rules: Rules,
  district: District,
  contaminations: [Contamination],
  part: Part,
  trip: Journey,
) -> Fate {
  claim match trip.place {
    :sent(:stream(name)) => rules.tables.streams.get(name) is some(stream)
      and result == verdict(
        district,
        name,
        stream,
        part.material,
        contaminations.any(found => found.stream == name),
      )
    else => promises.stream_of(result) is none
  }

  match trip.place {
    :uncollected => :left_behind
    :dissolved => :dissolved(trip.last_stop(rules))
    :sent(:discard) => :rejected(trip.last_stop(rules))
    :sent(:stage(_)) => panic("a stage only leads to later ones, so every journey ends")
    :sent(:stream(stream)) => {
      if not rules.tables.streams[stream].recovers.has(part.material) {
        return :wrong_stream(stream)
      }

      if not district.collects(part.material) { return :not_collected(stream) }
      if contaminations.any(found => found.stream == stream) { return :spoiled(stream) }
      :recovered(stream)
    }
  }
}
