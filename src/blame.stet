// Finds the parts that are responsible for each loss.
//
// A part that's lost to a spoiled stream is blamed on the contaminants, and on what holds them on.
// Any other is blamed on the parts that sent it the wrong way, or failing that, on itself.
//
// A piece's *body* is all its parts of the main material, whatever their roles.
part proofs/contaminants, proofs/responsibilities

import graph
import ./design { Package, Part }
import ./input { Grams }
import ./journey
import ./positions { positions_where }
import ./promises
import ./recovery { Fate, Outcome }
import ./rules { Destination, District, Rules, Stage, Test }
import ./sorting { Looks }

pub type Fault =
  | contaminates(Text)       // This stream can't take so much of its material.
  | holds_contaminant(Text)  // It ties a contaminant to a part that this stream would recover.
  | diverts(Text)            // It makes this stage send a recoverable piece the wrong way.
  | unrecovered              // It isn't recovered, and no other part is to blame for that.

// Several parts can be responsible for the same loss, so these weights may overlap.
pub data Responsibility { part: Text, fault: Fault, lost_parts: List<Text>, lost_grams: Grams }

data Culprit { part: Size, fault: Fault }

// One package's outcome in one district.
type Inquiry {
  rules: read Rules,
  district: read District,
  package: read Package,
  outcome: read Outcome,
}

// The parts that are responsible for losses in one district, with the costliest first.
pub fn responsibilities(
  rules: Rules,
  district: District,
  package: Package,
  outcome: Outcome,
) -> List<Responsibility> {
  proved require outcome.fates_match_journeys()
  proved require promises.is_judged(
    rules, district, package.parts, outcome.fates, outcome.contaminations,
  )
  claim promises.accounts_for_each_loss(package.parts, outcome.fates, result)
  claim promises.blames_contaminants(rules, package.parts, outcome.fates, result)

  culprits = List.filled_by(
    package.parts.size,
    position => culprits_of(rules, district, package, outcome, position),
  )
  found = by_culprit(package.parts, culprits)
  proof culprits_are_named(rules, package.parts, outcome.fates, culprits, found)
  found
}

// `culprits` has those who are responsible for the loss of each part.
fn by_culprit(parts: [Part], culprits: [List<Culprit>]) -> List<Responsibility> {
  proved require culprits.size == parts.size
  claim names_just(parts, culprits, result)

  losses = losses_of(culprits)
  found = losses.map((culprit, lost) => Responsibility {
    part: parts[culprit.part].name,
    fault: culprit.fault,
    lost_parts: lost.map(position => Text(parts[position].name)),
    lost_grams: lost.sum(position => parts[position].grams),
  })

  found.sorted_by(responsibility => -responsibility.lost_grams)
}

// The positions of the parts that each culprit has lost.
fn losses_of(culprits: [List<Culprit>]) -> Map<Culprit, List<Size>> {
  claim every culprit: Culprit {
    every lost: Size {
      (result.get(culprit) is some(positions) and positions.has(lost))
        == (lost < culprits.size and culprits[lost].has(culprit))
    }
  }

  var losses = Map<Culprit, List<Size>>()
  for position, responsible in culprits {
    for index, next in responsible {
      invariant every culprit: Culprit {
        every lost: Size {
          (losses.get(culprit) is some(positions) and positions.has(lost))
            == ((lost < position and culprits[lost].has(culprit))
              or (lost == position and responsible[..index].has(culprit)))
        }
      }

      losses.get_or_insert(next, []).push(position)
    }
  }

  losses
}

// Returns the parts that are responsible for the loss of the part at `position`.
fn culprits_of(
  rules: Rules,
  district: District,
  package: Package,
  outcome: Outcome,
  position: Size,
) -> List<Culprit> {
  proved require position < package.parts.size and outcome.fates_match_journeys()
  proved require promises.is_judged(
    rules, district, package.parts, outcome.fates, outcome.contaminations,
  )
  claim explains(rules, package.parts, outcome.fates, position, result)

  inquiry = Inquiry { rules, district, package, outcome }
  proof contaminants_are_listed(inquiry, position)
  match outcome.fates[position] {
    :recovered(_) => []
    :spoiled(stream) => inquiry.spoilers(stream)
    // A piece that's thrown away whole is lost for whatever reason its main part is.
    :left_behind | :rejected(_) => inquiry.diverters_or_itself(inquiry.main_part_with(position))
    :dissolved(_) | :wrong_stream(_) | :not_collected(_) => inquiry.diverters_or_itself(position)
  }
}

// A lost part has a culprit. If it's spoiled, those said to contaminate are its stream's
// contaminants.
spec fn explains(rules: Rules, parts: [Part], fates: [Fate], lost: Int, found: [Culprit]) -> Bool {
  0 <= lost < fates.size
    and found.is_empty() == (fates[lost] is :recovered(_))
    and every suspect: Size {
      every stream: Text {
        found.has(Culprit { part: suspect, fault: :contaminates(stream) })
          == (fates[lost] == :spoiled(stream)
            and promises.is_contaminant(rules, parts, fates, suspect, stream))
      }
    }
}

// Every part that's a contaminant, even if that costs no other part its recovery.
pub fn all_contaminants(package: Package, outcome: Outcome) -> List<Size> {
  proved require outcome.trace.journeys.size == package.parts.size
  claim result == listed_positions(package, outcome)

  positions_where(package.parts.size, position => is_contaminant(package, outcome, position))
}

// The part ends in a stream that gets too much of its material.
fn is_contaminant(package: Package, outcome: Outcome, position: Size) -> Bool {
  claim result
    == (outcome.trace.journeys[position].place is :sent(:stream(name))
      and promises.is_listed(outcome.contaminations, name, package.parts[position].material))

  material = package.parts[position].material
  outcome.trace.journeys[position].place is :sent(:stream(name))
    and outcome.contaminations.any(found => found.stream == name and found.material == material)
}

fn Inquiry.spoilers(self, stream: Str) -> List<Culprit> {
  claim if any suspect in 0..@package.parts.size { @has_listed_material(suspect, stream) } {
    not result.is_empty()
  }

  claim every suspect: Size {
    every name: Text {
      result.has(Culprit { part: suspect, fault: :contaminates(name) })
        == (name == stream and @has_listed_material(suspect, stream))
    }
  }

  contaminants = @contaminants_in(stream)
  holders =
    @holders(contaminants, stream).filter(part => not is_contaminant(@package, @outcome, part))
  contaminants.map(part => Culprit { part, fault: :contaminates(stream) })
    + holders.map(part => Culprit { part, fault: :holds_contaminant(stream) })
}

fn Inquiry.contaminants_in(self, stream: Str) -> List<Size> {
  claim every position: Size {
    result.has(position) == @has_listed_material(position, stream)
  }

  positions_where(
    @package.parts.size,
    position => @outcome.trace.journeys[position].ends_in(stream)
      and is_contaminant(@package, @outcome, position),
  )
}

// The unwanted parts, such as glue, through which a contaminant is still attached to a wanted one.
// Such a part can be reached from both ends of that chain, by ways that have no part in common.
fn Inquiry.holders(self, contaminants: [Size], stream: Str) -> List<Size> {
  recovers = @rules.tables.streams[stream].recovers
  count = @package.parts.size

  // The graph has a node for each part and for each end, and a root that leads to both ends.
  (contaminant_end, wanted_end, root) = (count, count + 1, count + 2)
  var edges: List<(Int, Int)> = [(root, contaminant_end), (root, wanted_end)]
  for position in contaminants { edges.push((contaminant_end, position)) }
  is_wanted = @package.parts.map(part => recovers.has(part.material))
  for link in @outcome.trace.intact {
    for (from, to) in [(link.from, link.to), (link.to, link.from)] {
      if not is_wanted[to] {
        edges.push((if is_wanted[from] { wanted_end } else { from }, to))
      }
    }
  }

  chains = graph.Graph.from_edges(root + 1, edges) else panic("each edge joins two of the nodes")
  dominators = chains.dominators(root)
  positions_where(count, position => dominators.immediate_dominator(position) == root)
}

// The heaviest part of the body, in the piece that a part ended in.
fn Inquiry.main_part_with(self, position: Size) -> Size {
  members = @piece_of(position, journey.group(@package.parts.size, @outcome.trace.intact))
  piece = @parts_at(members)
  heaviest = body_of(piece).min_by(member => (-piece[member].grams, piece[member].name[..]))
    else panic("some part is made of the main material")
  members[heaviest]
}

// The positions in `piece` of the parts of its main material.
fn body_of(piece: [Part]) -> List<Size> {
  main = sorting.main_material(piece)
  positions_where(piece.size, position => piece[position].material == main)
}

// A test that a stage put a piece to. `members` has the piece's positions in the package.
type Trial { stage: read Stage, test: Test, members: List<Size>, piece: List<Part> }

// The parts that tipped the test at which a lost part had its last chance, or else the part itself.
fn Inquiry.diverters_or_itself(self, position: Size) -> List<Culprit> {
  claim not result.is_empty() and every culprit in result { culprit.fault is not :contaminates(_) }

  itself = Culprit { part: position, fault: :unrecovered }

  // A part that never had a chance would have been lost even on its own.
  trial = @last_chance(position) else return [itself]
  if @is_misfit(@package.parts[position], trial) { return [itself] }

  // Every loss has to name a part, even if none should tip the test.
  diverters = @diverters(trial)
  if diverters.is_empty() { [itself] } else { diverters }
}

fn Inquiry.diverters(self, trial: Trial) -> List<Culprit> {
  claim every culprit in result { culprit.fault is :diverts(_) }

  deciding_parts(@rules, trial.test, trial.piece)
    .map(member => Culprit { part: trial.members[member], fault: :diverts(trial.stage.name) })
}

// The last test that a lost part's piece was put to, of those from which the part would still have
// been recovered alone.
//
// That's always a fork. After any other test, the part alone goes just where its piece does. So it
// either meets the piece's next test, which is then a later chance, or is lost as it really was.
fn Inquiry.last_chance(self, position: Size) -> Trial? {
  part = @package.parts[position]
  for index in reverse @outcome.trace.journeys[position].stages {
    stage = @rules.tables.stages[index]
    if stage.dissolves.has(part.material) { continue }
    members = @piece_of(position, @outcome.trace.sorted_pieces[index])
    piece = @parts_at(members)
    forks = forks_at(@rules, stage, part, piece)
    if forks.last_where(fork => @is_recoverable_alone(part, fork.to)) is some(fork) {
      return Trial { stage, test: fork.test, members, piece }
    }
  }

  none
}

// A test that gives a part alone another answer than its piece, and where the part then goes.
data Fork { test: Test, to: Destination }

// The piece is put to the stage's tests in turn, until it passes one.
fn forks_at(rules: Rules, stage: Stage, part: Part, piece: [Part]) -> List<Fork> {
  var forks = List<Fork>()
  for step, route in stage.routes {
    match (sorting.passes(rules, route.when, piece), sorting.passes(rules, route.when, [part])) {
      (false, false) => {}
      (false, true) => forks.push(Fork { test: route.when, to: route.to })
      (true, true) => break
      (true, false) => {
        later = sorting.route_taken(rules, stage.routes[step + 1..], [part])
        forks.push(Fork { test: route.when, to: later?.to else stage.otherwise })
        break
      }
    }
  }

  forks
}

// The part isn't of the body, and the body alone would have got the same answer as the whole piece.
// So it's like a label that its bottle would have carried off anyway: no other part is at fault.
fn Inquiry.is_misfit(self, part: Part, trial: Trial) -> Bool {
  body = body_of(trial.piece).map(member => trial.piece[member])
  part.material != body[0].material
    and sorting.passes(@rules, trial.test, body) == sorting.passes(@rules, trial.test, trial.piece)
}

fn Inquiry.is_recoverable_alone(self, part: Part, start: Destination) -> Bool {
  var next = start
  for stage in @rules.tables.stages {
    if next != :stage(stage.name) { continue }
    if stage.dissolves.has(part.material) { return false }
    next = sorting.destination(@rules, stage, [part])
  }

  next is :stream(stream)
    and @rules.tables.streams[stream].recovers.has(part.material)
    and @district.collects(part.material)
}

// The positions in `piece` of the parts that tip a test: those that the piece's answer comes from.
fn deciding_parts(rules: Rules, test: Test, piece: [Part]) -> List<Size> {
  // A part of which nothing shows is never blamed for what an optical sorter sees.
  claim if test is :looks_like(_) {
    every position in result { position < piece.size and shows(piece, piece[position]) }
  }

  match test {
    :made_of(_) => body_of(piece)
    :looks_like(_) => parts_deciding_looks(piece)
    :contains(_) | :floats_in(_) | :smaller_than(_) => {
      answer = sorting.passes(rules, test, piece)
      positions_where(
        piece.size,
        position => sorting.passes(rules, test, [piece[position]]) == answer,
      )
    }
  }
}

// The part has more surface than all of the piece's parts that cover it.
spec fn shows(piece: [Part], part: Part) -> Bool {
  part.surface_cm2.units > sorting.surface_over(piece, part.name)
}

// Of the parts that show, those of the material that shows most, and each of another material whose
// surface alone keeps the main material from showing most.
fn parts_deciding_looks(piece: [Part]) -> List<Size> {
  looks = Looks.new(piece)
  seen = looks.material()
  main = sorting.main_material(piece)
  by_name = Map.of_pairs(List.filled_by(piece.size, index => (piece[index].name[..], index)))
  positions_where(piece.size, position => {
    part = piece[position]
    if looks.area_shown(part) == 0 { return false }
    if part.material == seen { return true }
    under: read Part? = if part.covers is some(name) and by_name.get(name) is some(index) {
      piece[index]
    } else {
      none
    }

    part.material != main and looks.material_without(part, under) == main
  })
}

fn Inquiry.piece_of(self, position: Size, grouping: journey.Grouping) -> List<Size> {
  positions_where(@package.parts.size, other => grouping[other] == grouping[position])
}

fn Inquiry.parts_at(self, positions: [Size]) -> List<Part> {
  positions.map(position => @package.parts[position])
}
