// Finds the parts that are responsible for each loss.
part proofs/contaminants, proofs/responsibilities

import graph
import ./design { Package, Part }
import ./input { Grams }
import ./journey
import ./positions { positions_where }
import ./promises
import ./recovery { Fate, Outcome }
import ./rules { Destination, District, Rules, Stage, Test }
import ./sorting { Looks }

pub type Fault =
  | contaminates(Text)       // This stream can't take so much of its material.
  | holds_contaminant(Text)  // It ties a contaminant to a part that this stream would recover.
  | diverts(Text)            // It makes this stage send a recoverable piece the wrong way.
  | unrecovered              // It isn't recovered, and no other part is to blame for that.

// Several parts can be responsible for the same loss, so these weights may overlap.
pub data Responsibility { part: Text, fault: Fault, lost_parts: List<Text>, lost_grams: Grams }

data Culprit { part: Size, fault: Fault }

// One package's outcome in one district.
type Inquiry {
  rules: read Rules,
  district: read District,
  package: read Package,
  outcome: read Outcome,
}

// The parts that are responsible for losses in one district, with the costliest first.
pub fn responsibilities(
  rules: Rules,
  district: District,
  package: Package,
  outcome: Outcome,
) -> List<Responsibility> {
  proved require outcome.fates_match_journeys()
  proved require promises.is_judged(
    rules, district, package.parts, outcome.fates, outcome.contaminations,
  )
  claim promises.accounts_for_each_loss(package.parts, outcome.fates, result)
  claim promises.blames_contaminants(rules, package.parts, outcome.fates, result)

  culprits = List.filled_by(
    package.parts.size,
    position => culprits_of(rules, district, package, outcome, position),
  )
  found = by_culprit(package.parts, culprits)
  proof culprits_are_named(rules, package.parts, outcome.fates, culprits, found)
  found
}

// `culprits` has those who are responsible for the loss of each part.
fn by_culprit(parts: [Part], culprits: [List<Culprit>]) -> List<Responsibility> {
  proved require culprits.size == parts.size
  claim names_just(parts, culprits, result)

  losses = losses_of(culprits)
  found = losses.map((culprit, lost) => Responsibility {
    part: parts[culprit.part].name,
    fault: culprit.fault,
    lost_parts: lost.map(position => Text(parts[position].name)),
    lost_grams: lost.sum(position => parts[position].grams),
  })

  found.sorted_by(responsibility => -responsibility.lost_grams)
}

// The positions of the parts that each culprit has lost.
fn losses_of(culprits: [List<Culprit>]) -> Map<Culprit, List<Size>> {
  claim every culprit: Culprit {
    every lost: Size {
      (result.get(culprit) is some(positions) and positions.has(lost))
        == (lost < culprits.size and culprits[lost].has(culprit))
    }
  }

  var losses = Map<Culprit, List<Size>>()
  for position, responsible in culprits {
    for index, next in responsible {
      invariant every culprit: Culprit {
        every lost: Size {
          (losses.get(culprit) is some(positions) and positions.has(lost))
            == ((lost < position and culprits[lost].has(culprit))
              or (lost == position and responsible[..index].has(culprit)))
        }
      }

      losses.get_or_insert(next, []).push(position)
    }
  }

  losses
}

// Returns the parts that are responsible for the loss of the part at `position`.
fn culprits_of(
  rules: Rules,
  district: District,
  package: Package,
  outcome: Outcome,
  position: Size,
) -> List<Culprit> {
  proved require position < package.parts.size and outcome.fates_match_journeys()
  proved require promises.is_judged(
    rules, district, package.parts, outcome.fates, outcome.contaminations,
  )
  claim explains(rules, package.parts, outcome.fates, position, result)

  inquiry = Inquiry { rules, district, package, outcome }
  proof contaminants_are_listed(inquiry, position)
  match outcome.fates[position] {
    :recovered(_) => []
    :spoiled(stream) => inquiry.spoilers(stream)
    // A piece that's thrown away whole is lost for whatever reason its body is.
    :left_behind | :rejected(_) => inquiry.diverters_or_itself(inquiry.body_of(position))
    :dissolved(_) | :wrong_stream(_) | :not_collected(_) => inquiry.diverters_or_itself(position)
  }
}

// The parts that are in a stream which gets too much of their material, even if that costs no other
// part its recovery.
pub fn all_contaminants(package: Package, outcome: Outcome) -> List<Size> {
  proved require outcome.trace.journeys.size == package.parts.size
  claim result == listed_positions(package, outcome)

  positions_where(
    package.parts.size,
    position => outcome.contaminations.any(
      found => found.material == package.parts[position].material
        and outcome.trace.journeys[position].ends_in(found.stream)
    ),
  )
}

// A lost part has a culprit. If it's spoiled, those said to contaminate are its stream's
// contaminants.
spec fn explains(rules: Rules, parts: [Part], fates: [Fate], lost: Int, found: [Culprit]) -> Bool {
  0 <= lost < fates.size
    and found.is_empty() == (fates[lost] is :recovered(_))
    and every suspect: Size {
      every stream: Text {
        found.has(Culprit { part: suspect, fault: :contaminates(stream) })
          == (fates[lost] == :spoiled(stream)
            and promises.is_contaminant(rules, parts, fates, suspect, stream))
      }
    }
}

fn Inquiry.spoilers(self, stream: Str) -> List<Culprit> {
  claim if any suspect in 0..@package.parts.size { @has_listed_material(suspect, stream) } {
    not result.is_empty()
  }

  claim every suspect: Size {
    every name: Text {
      result.has(Culprit { part: suspect, fault: :contaminates(name) })
        == (name == stream and @has_listed_material(suspect, stream))
    }
  }

  contaminants = @contaminants(stream)
  holders = @holders(contaminants, stream).filter(position => not @contaminates(position, stream))
  contaminants.map(part => Culprit { part, fault: :contaminates(stream) })
    + holders.map(part => Culprit { part, fault: :holds_contaminant(stream) })
}

fn Inquiry.contaminants(self, stream: Str) -> List<Size> {
  claim every position: Size {
    result.has(position) == @has_listed_material(position, stream)
  }

  positions_where(@package.parts.size, position => @contaminates(position, stream))
}

fn Inquiry.contaminates(self, position: Size, stream: Str) -> Bool {
  claim result == @has_listed_material(position, stream)

  material = @package.parts[position].material
  @outcome.trace.journeys[position].ends_in(stream)
    and @outcome.contaminations.any(found => found.stream == stream and found.material == material)
}

// The unwanted parts, such as glue, through which a contaminant is still attached to a wanted one.
// Such a part can be reached from both ends of that chain, by ways that have no part in common.
fn Inquiry.holders(self, contaminants: [Size], stream: Str) -> List<Size> {
  recovers = @rules.tables.streams[stream].recovers
  count = @package.parts.size

  // The graph has a node for each part and for each end, and a root that leads to both ends.
  (contaminant_end, wanted_end, root) = (count, count + 1, count + 2)
  var edges: List<(Int, Int)> = [(root, contaminant_end), (root, wanted_end)]
  for position in contaminants { edges.push((contaminant_end, position)) }
  is_wanted = @package.parts.map(part => recovers.has(part.material))
  for link in @outcome.trace.intact {
    for (from, to) in [(link.from, link.to), (link.to, link.from)] {
      if not is_wanted[to] {
        edges.push((if is_wanted[from] { wanted_end } else { from }, to))
      }
    }
  }

  chains = graph.Graph.from_edges(root + 1, edges) else panic("each edge joins two of the nodes")
  dominators = chains.dominators(root)
  positions_where(count, position => dominators.immediate_dominator(position) == root)
}

// The heaviest part of the main material, in the piece that a part ended in.
fn Inquiry.body_of(self, position: Size) -> Size {
  piece = @piece_of(position, journey.group(@package.parts.size, @outcome.trace.intact))
  material = sorting.main_material(@parts_at(piece))
  piece
      .filter(member => @package.parts[member].material == material)
      .min_by(member => (-@package.parts[member].grams, @package.parts[member].name[..]))
    else panic("some part is made of the main material")
}

fn Inquiry.diverters_or_itself(self, position: Size) -> List<Culprit> {
  claim not result.is_empty() and every culprit in result { culprit.fault is not :contaminates(_) }

  diverters = @diverters(position)
  if diverters.is_empty() { [Culprit { part: position, fault: :unrecovered }] } else { diverters }
}

// The parts that tipped the last test from which a part could have been recovered on its own.
fn Inquiry.diverters(self, position: Size) -> List<Culprit> {
  claim every culprit in result { culprit.fault is :diverts(_) }

  part = @package.parts[position]
  for index in reverse @outcome.trace.journeys[position].stages {
    stage = @rules.tables.stages[index]
    members = @piece_of(position, @outcome.trace.sorted_pieces[index])
    piece = @parts_at(members)
    test = @last_chance(part, stage, piece) else continue
    if @is_carried_off(part, test, piece) { return [] }
    return deciding_parts(@rules, test, piece)
      .map(member => Culprit { part: members[member], fault: :diverts(stage.name) })
  }

  []
}

// The last of a stage's tests at which a part would have left its piece, and then been recovered.
// A test that gives them the same answer needn't be tried, since the part has a later chance too.
fn Inquiry.last_chance(self, part: Part, stage: Stage, piece: [Part]) -> Test? {
  if stage.dissolves.has(part.material) { return none }

  var last: Test? = none
  for step, route in stage.routes {
    is_taken = sorting.passes(@rules, route.when, piece)
    if sorting.passes(@rules, route.when, [part]) != is_taken
        and @is_recoverable_alone(part, sorting.destination(@rules, stage, [part], step)) {
      last = route.when
    }

    if is_taken { break }
  }

  last
}

// A label that its bottle would have carried off anyway is the misfit, and no other part is at
// fault.
fn Inquiry.is_carried_off(self, part: Part, test: Test, piece: [Part]) -> Bool {
  main = sorting.main_material(piece)
  body = piece.filter(member => member.material == main)
  part.material != main
    and sorting.passes(@rules, test, body) == sorting.passes(@rules, test, piece)
}

fn Inquiry.is_recoverable_alone(self, part: Part, start: Destination) -> Bool {
  var next = start
  for stage in @rules.tables.stages {
    if next != :stage(stage.name) { continue }
    if stage.dissolves.has(part.material) { return false }
    next = sorting.destination(@rules, stage, [part])
  }

  next is :stream(stream)
    and @rules.tables.streams[stream].recovers.has(part.material)
    and @district.collects(part.material)
}

// Returns the positions in `piece` of the parts that a test's answer comes from.
fn deciding_parts(rules: Rules, test: Test, piece: [Part]) -> List<Size> {
  // A part of which nothing shows is never blamed for what an optical sorter sees.
  claim if test is :looks_like(_) {
    every position in result { position < piece.size and shows(piece, piece[position]) }
  }

  match test {
    :made_of(_) => parts_made_of(piece, sorting.main_material(piece))
    :looks_like(_) => parts_deciding_looks(piece)
    :contains(_) | :floats_in(_) | :smaller_than(_) => {
      answer = sorting.passes(rules, test, piece)
      positions_where(
        piece.size,
        position => sorting.passes(rules, test, [piece[position]]) == answer,
      )
    }
  }
}

// The part has more surface than all of the piece's parts that cover it.
spec fn shows(piece: [Part], part: Part) -> Bool {
  part.surface_cm2.units > sorting.surface_over(piece, part.name)
}

fn parts_made_of(piece: [Part], material: Str) -> List<Size> {
  positions_where(piece.size, position => piece[position].material == material)
}

// Of the parts that show, those of the material that shows most, and each of another material whose
// surface alone keeps the main material from showing most.
fn parts_deciding_looks(piece: [Part]) -> List<Size> {
  looks = Looks.new(piece)
  seen = looks.material()
  main = sorting.main_material(piece)
  by_name = Map.of_pairs(List.filled_by(piece.size, index => (piece[index].name[..], index)))
  positions_where(piece.size, position => {
    part = piece[position]
    if looks.area_shown(part) == 0 { return false }
    if part.material == seen { return true }
    under: read Part? = if part.covers is some(name) and by_name.get(name) is some(index) {
      piece[index]
    } else {
      none
    }

    part.material != main and looks.material_without(part, under) == main
  })
}

fn Inquiry.piece_of(self, position: Size, grouping: journey.Grouping) -> List<Size> {
  positions_where(@package.parts.size, other => grouping[other] == grouping[position])
}

fn Inquiry.parts_at(self, positions: [Size]) -> List<Part> {
  positions.map(position => @package.parts[position])
}
