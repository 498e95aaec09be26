// What a sorting stage sees in a piece, and where it sends it. A piece is one or more parts that
// are still attached to each other.
import big
import ./design { Part }
import ./input { Density, Grams }
import ./positions { positions_where }
import ./rules { Destination, Rules, Stage, Test }

// The piece is put to the stage's tests from the one at `first_route` on.
pub fn destination(
  rules: Rules,
  stage: Stage,
  piece: [Part],
  first_route: Size = 0,
) -> Destination {
  route = stage.routes[first_route..].first_where(route => passes(rules, route.when, piece))
    else return stage.otherwise
  route.to
}

pub fn passes(rules: Rules, test: Test, piece: [Part]) -> Bool {
  match test {
    :made_of(materials) => materials.has(main_material(piece))
    :looks_like(materials) => materials.has(visible_material(piece))
    :contains(materials) => piece.any(part => materials.has(part.material))
    :floats_in(density) => floats(rules, piece, density)
    :smaller_than(hole) => piece.all(part => part.size_mm < hole)
  }
}

// Returns the positions in `piece` of the parts that a test's answer comes from.
pub fn deciding_parts(rules: Rules, test: Test, piece: [Part]) -> List<Size> {
  // A part of which nothing shows is never blamed for what an optical sorter sees.
  claim if test is :looks_like(_) {
    every position in result { position < piece.size and shows(piece, piece[position]) }
  }

  match test {
    :made_of(_) => parts_made_of(piece, main_material(piece))
    :looks_like(_) => parts_deciding_looks(piece)
    :contains(_) | :floats_in(_) | :smaller_than(_) => {
      answer = passes(rules, test, piece)
      positions_where(piece.size, position => passes(rules, test, [piece[position]]) == answer)
    }
  }
}

// The part has more surface than all of the piece's parts that cover it.
spec fn shows(piece: [Part], part: Part) -> Bool {
  part.surface_cm2.units > surface_over(piece, part.name)
}

spec fn surface_over(piece: [Part], name: Text) -> Int {
  piece.sum(over => if over.covers == name { over.surface_cm2.units } else { 0 })
}

fn parts_made_of(piece: [Part], material: Str) -> List<Size> {
  positions_where(piece.size, position => piece[position].material == material)
}

// Ties go by name, so that the order in which a member lists the parts can't change a grade.
pub fn main_material(piece: [Part]) -> Text {
  weights = weights_by_material(piece)
  weights.keys().min_by(material => (-weights[material], material[..]))
    else panic("a piece has a part")
}

// Of the parts that show, those of the material that shows most, and each of another material whose
// surface alone keeps the main material from showing most.
fn parts_deciding_looks(piece: [Part]) -> List<Size> {
  covering = covering_areas(piece)
  areas = areas_by_material(piece, covering)
  weights = weights_by_material(piece)
  seen = most_visible(areas, weights)
  main = main_material(piece)
  by_name = Map.of_pairs(List.filled_by(piece.size, index => (Text(piece[index].name), index)))
  positions_where(piece.size, position => {
    part = piece[position]
    shown = showing(part, covering.get(part.name) else 0)
    if shown == 0 { return false }
    if part.material == seen { return true }

    // Without its surface, the part shows nothing, and hides nothing of the one under it.
    var without = copy areas
    without[part.material] -= shown
    if part.covers is some(name) and by_name.get(name) is some(index) {
      under = piece[index]
      without[under.material] += showing(under, covering[name] - i128(part.surface_cm2.units))
        - showing(under, covering[name])
    }

    part.material != main and most_visible(without, weights) == main
  })
}

fn visible_material(piece: [Part]) -> Text {
  most_visible(areas_by_material(piece, covering_areas(piece)), weights_by_material(piece))
}

fn most_visible(areas: Map<Text, i128>, weights: Map<Str, Grams>) -> Text {
  areas.keys().min_by(material => (-areas[material], -weights[material], material[..]))
    else panic("a piece has a part")
}

// How much of each material shows.
fn areas_by_material(piece: [Part], covering: Map<Text, i128>) -> Map<Text, i128> {
  var areas = Map<Text, i128>()
  for part in piece {
    areas.get_or_insert(part.material, 0) += showing(part, covering.get(part.name) else 0)
  }

  areas
}

// For the name of each part that's covered, the total surface of the parts that cover it.
fn covering_areas(piece: [Part]) -> Map<Text, i128> {
  claim every name: Text { (result.get(name) else 0) == surface_over(piece, name) }

  var covering = Map<Text, i128>()
  for part in piece {
    if part.covers is some(name) {
      covering.get_or_insert(name, 0) += i128(part.surface_cm2.units)
    }
  }

  covering
}

fn showing(part: Part, covered: i128) -> i128 { max(i128(part.surface_cm2.units) - covered, 0) }

// A piece floats if it's lighter than the liquid that it displaces. Its volume is kept as an exact
// fraction, since rounding could tip a piece that's close to the liquid's density.
fn floats(rules: Rules, piece: [Part], liquid: Density) -> Bool {
  var numerator = big.Integer.from_int(0), denominator = big.Integer.from_int(1)
  for material, grams in weights_by_material(piece) {
    density = rules.tables.materials[material].units
    numerator = numerator.mul_int(density).add(denominator.mul_int(grams.units))
    denominator = denominator.mul_int(density)
  }

  weight = piece.sum(part => part.grams)
  denominator.mul_int(weight.units).compare(numerator.mul_int(liquid.units)) < 0
}

pub fn weights_by_material(parts: [Part]) -> Map<Str, Grams> {
  var weights = Map<Str, Grams>()
  for part in parts { weights.get_or_insert(part.material, 0) += part.grams }
  weights
}
