// What a sorting stage sees in a piece, and where it sends it. A piece is one or more parts that
// are still attached to each other.
import big
import ./design { Part }
import ./input { Density, Grams }
import ./rules { Destination, Route, Rules, Stage, Test }

pub fn destination(rules: Rules, stage: Stage, piece: [Part]) -> Destination {
  route_taken(rules, stage.routes, piece)?.to else stage.otherwise
}

pub fn route_taken(rules: Rules, routes: [Route], piece: [Part]) -> read Route? {
  routes.first_where(route => passes(rules, route.when, piece))
}

pub fn passes(rules: Rules, test: Test, piece: [Part]) -> Bool {
  match test {
    :made_of(materials) => materials.has(main_material(piece))
    :looks_like(materials) => materials.has(Looks.new(piece).material())
    :contains(materials) => piece.any(part => materials.has(part.material))
    :floats_in(density) => floats(rules, piece, density)
    :smaller_than(hole) => piece.all(part => part.size_mm < hole)
  }
}

// Ties go by name, so that the order in which a member lists the parts can't change a grade.
pub fn main_material(piece: [Part]) -> Text {
  weights = weights_by_material(piece)
  weights.keys().min_by(material => (-weights[material], material[..]))
    else panic("a piece has a part")
}

// How much an optical sorter sees of each part of a piece, and of each material.
pub type Looks { covering: Map<Text, i128>, areas: Map<Str, i128>, weights: Map<Str, Grams> }

pub fn Looks.new(piece: [Part]) -> Looks {
  covering = covering_areas(piece)
  var areas = Map<Str, i128>()
  for part in piece {
    areas.get_or_insert(part.material, 0) += showing(part, covering.get(part.name) else 0)
  }

  Looks { covering, areas, weights: weights_by_material(piece) }
}

// The material that shows most.
pub fn Looks.material(self) -> Str { @most_visible(@areas) }

// The material that would show most if one part had no surface. It would then show nothing, and
// hide nothing of the part that's `under` it in the piece.
pub fn Looks.material_without(self, part: Part, under: read Part?) -> Str {
  var areas = copy @areas
  areas[part.material] -= @area_shown(part)
  if under is some(covered) {
    still_covered = @covering[covered.name] - i128(part.surface_cm2.units)
    areas[covered.material] += showing(covered, still_covered) - @area_shown(covered)
  }

  @most_visible(areas)
}

pub fn Looks.area_shown(self, part: Part) -> i128 { showing(part, @covering.get(part.name) else 0) }

fn Looks.most_visible(self, areas: Map<Str, i128>) -> Str {
  areas.keys().min_by(material => (-areas[material], -@weights[material], material[..]))
    else panic("a piece has a part")
}

// The total surface of the piece's parts that cover the named one.
pub spec fn surface_over(piece: [Part], name: Text) -> Int {
  piece.sum(over => if over.covers == name { over.surface_cm2.units } else { 0 })
}

// For the name of each part that's covered, the total surface of the parts that cover it.
fn covering_areas(piece: [Part]) -> Map<Text, i128> {
  claim every name: Text { (result.get(name) else 0) == surface_over(piece, name) }

  var covering = Map<Text, i128>()
  for part in piece {
    if part.covers is some(name) {
      covering.get_or_insert(name, 0) += i128(part.surface_cm2.units)
    }
  }

  covering
}

fn showing(part: Part, covered: i128) -> i128 { max(i128(part.surface_cm2.units) - covered, 0) }

// A piece floats if it's lighter than the liquid that it displaces. Its volume is kept as an exact
// fraction, since rounding could tip a piece that's close to the liquid's density.
fn floats(rules: Rules, piece: [Part], liquid: Density) -> Bool {
  var numerator = big.Integer.from_int(0), denominator = big.Integer.from_int(1)
  for material, grams in weights_by_material(piece) {
    density = rules.tables.materials[material].units
    numerator = numerator.mul_int(density).add(denominator.mul_int(grams.units))
    denominator = denominator.mul_int(density)
  }

  weight = piece.sum(part => part.grams)
  denominator.mul_int(weight.units).compare(numerator.mul_int(liquid.units)) < 0
}

fn weights_by_material(parts: [Part]) -> Map<Str, Grams> {
  var weights = Map<Str, Grams>()
  for part in parts { weights.get_or_insert(part.material, 0) += part.grams }
  weights
}
