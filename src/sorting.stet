// What a sorting stage sees in a piece, and where it sends it. A piece is one or more parts that
// are still attached to each other.
import big
import ./design { Part }
import ./input { Density, Grams }
import ./positions { positions_where }
import ./rules { Destination, Rules, Stage, Test }

pub fn destination(rules: Rules, stage: Stage, piece: [Part]) -> Destination {
  route =
    stage.routes.first_where(route => passes(rules, route.when, piece)) else return stage.otherwise
  route.to
}

pub fn passes(rules: Rules, test: Test, piece: [Part]) -> Bool {
  match test {
    :made_of(materials) => materials.has(main_material(piece))
    :looks_like(materials) => materials.has(visible_material(piece))
    :contains(materials) => piece.any(part => materials.has(part.material))
    :floats_in(density) => floats(rules, piece, density)
    :smaller_than(hole) => piece.all(part => part.size_mm < hole)
  }
}

// Returns the positions in `piece` of the parts that a test's answer comes from.
pub fn deciding_parts(rules: Rules, test: Test, piece: [Part]) -> List<Size> {
  match test {
    :made_of(_) => parts_made_of(piece, main_material(piece))
    :looks_like(_) => {
      showing = uncovered_areas(piece)
      parts_made_of(piece, visible_material(piece))
        .filter(position => showing[piece[position].name] > 0)
    }
    :contains(_) | :floats_in(_) | :smaller_than(_) => {
      answer = passes(rules, test, piece)
      positions_where(piece.size, position => passes(rules, test, [piece[position]]) == answer)
    }
  }
}

fn parts_made_of(piece: [Part], material: Str) -> List<Size> {
  positions_where(piece.size, position => piece[position].material == material)
}

// Ties go by name, so that the order in which a member lists the parts can't change a grade.
pub fn main_material(piece: [Part]) -> Text {
  weights = weights_by_material(piece)
  weights.keys().min_by(material => (-weights[material], material[..]))
    else panic("a piece has a part")
}

// How much of each part's surface shows, by the part's name.
fn uncovered_areas(piece: [Part]) -> Map<Text, i128> {
  var showing = Map.of(piece, part => (Text(part.name), i128(part.surface_cm2.units)))
  for part in piece {
    if part.covers is some(name) and edit showing.get(name) is some(covered) {
      covered = max(covered - i128(part.surface_cm2.units), 0)
    }
  }

  showing
}

fn visible_material(piece: [Part]) -> Text {
  showing = uncovered_areas(piece)
  var areas = Map<Text, i128>()
  for part in piece { areas.get_or_insert(part.material, 0) += showing[part.name] }
  weights = weights_by_material(piece)
  areas.keys().min_by(material => (-areas[material], -weights[material], material[..]))
    else panic("a piece has a part")
}

// A piece floats if it's lighter than the liquid that it displaces. Its volume is kept as an exact
// fraction, since rounding could tip a piece that's close to the liquid's density.
fn floats(rules: Rules, piece: [Part], liquid: Density) -> Bool {
  var numerator = big.Integer.from_int(0), denominator = big.Integer.from_int(1)
  for material, grams in weights_by_material(piece) {
    density = rules.tables.materials[material].units
    numerator = numerator.mul_int(density).add(denominator.mul_int(grams.units))
    denominator = denominator.mul_int(density)
  }

  weight = piece.sum(part => part.grams)
  denominator.mul_int(weight.units).compare(numerator.mul_int(liquid.units)) < 0
}

pub fn weights_by_material(parts: [Part]) -> Map<Text, Grams> {
  var weights = Map<Text, Grams>()
  for part in parts { weights.get_or_insert(part.material, 0) += part.grams }
  weights
}
