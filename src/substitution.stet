// Tries each substitution that the association offers, and keeps those that raise a grade.
import ./design { Package }
import ./input { Grams }
import ./recovery { Outcome }
import ./rules { Rules }

pub type Change = material(MaterialChange) | method(MethodChange)
pub data MaterialChange { part: Text, instead_of: Text, material: Text }
pub data MethodChange { part: Text, to: Text, instead_of: Text, method: Text }

pub data Substitution {
  change: Change,
  raises: List<GradeChange>,
  // A package is sold everywhere, so a member has to know where the change would do harm.
  lowers: List<GradeChange>,
}

pub data GradeChange { district: Text, from: Text, to: Text, recovered_grams: Grams }

// `outcomes` has the unchanged package's outcome in each district.
pub fn find(rules: Rules, package: Package, outcomes: [Outcome]) -> List<Substitution> {
  require outcomes.size == rules.tables.districts.size

  var found = List<Substitution>()
  each_candidate(rules, package, (change, changed) => {
    tried = compare(rules, change, changed, outcomes)
    if not tried.raises.is_empty() { found.push(tried) }
  })

  found.sorted_by(substitution => substitution.rank())
}

// The best substitution helps in the most districts, harms in the fewest, and then recovers most.
fn Substitution.rank(self) -> (Int, Int, i128) {
  (-@raises.size, @lowers.size, -@raises.sum(moved => i128(moved.recovered_grams.units)))
}

fn each_candidate(rules: Rules, package: Package, visit: fn(Change, Package)) {
  for position, part in package.parts {
    for material in alternatives(rules.tables.roles[part.role], part.material) {
      change = MaterialChange { part: part.name, instead_of: part.material, material }
      visit(:material(change), (copy package).with_material(position, material))
    }
  }

  for position, link in package.links {
    for method in alternatives(rules.tables.methods[link.method], link.method) {
      change = MethodChange {
        part: package.parts[link.from].name,
        to: package.parts[link.to].name,
        instead_of: link.method,
        method,
      }

      visit(:method(change), (copy package).with_method(position, method))
    }
  }
}

fn alternatives(offered: [Text], current: Str) -> List<Text> {
  Set.of(offered).keys().filter(other => other != current)
}

fn compare(rules: Rules, change: Change, changed: Package, outcomes: [Outcome]) -> Substitution {
  var substitution = Substitution { change, raises: [], lowers: [] }
  for index, district in rules.tables.districts {
    before = outcomes[index].grade
    after = recovery.evaluate(rules, district, changed)
    moved = GradeChange {
      district: district.name,
      from: before.name,
      to: after.grade.name,
      recovered_grams: after.recovered,
    }

    if after.grade.from_percent > before.from_percent {
      substitution.raises.push(moved)
    } else if after.grade.from_percent < before.from_percent {
      substitution.lowers.push(moved)
    }
  }

  substitution
}
