// Tries each substitution that the association offers, and keeps those that raise a grade.
import ./design { Link, Package, Part }
import ./input { Grams }
import ./promises
import ./recovery { Outcome }
import ./rules { Grade, Rules }

// Only a plan leaves a part out.
pub type Change = material(MaterialChange) | method(MethodChange) | leave_out(Omission)
pub data MaterialChange { part: Text, instead_of: Text, material: Text }
pub data MethodChange { part: Text, to: Text, instead_of: Text, method: Text }
pub data Omission { part: Text }

pub data Substitution {
  change: Change,
  raises: List<GradeChange>,
  // A package is sold everywhere, so a member has to know where the change would do harm.
  lowers: List<GradeChange>,
}

pub data GradeChange { district: Text, from: Text, to: Text, recovered_grams: Grams }

// `outcomes` has the unchanged package's outcome in each district.
pub fn find(rules: Rules, package: Package, outcomes: [Outcome]) -> List<Substitution> {
  require outcomes.size == rules.tables.districts.size
  proved require every outcome in outcomes { rules.tables.grades.has(outcome.grade) }
  claim every substitution in result {
    was_tried(rules, package, grades_of(outcomes), substitution)
  }

  claim every substitution in result {
    substitution.change is not :leave_out(_)
      and promises.is_permitted(package.parts, substitution.change)
  }

  var found = List<Substitution>()
  each_candidate(rules, package, (change, changed) => {
    invariant every substitution in found {
      was_tried(rules, package, grades_of(outcomes), substitution)
    }

    // Without this, the claim on what's permitted takes the prover's longer search.
    invariant every substitution in found {
      substitution.change is not :leave_out(_)
        and promises.is_permitted(package.parts, substitution.change)
    }

    tried = compare(rules, change, changed, outcomes)
    if not tried.raises.is_empty() { found.push(tried) }
  })

  found.sorted_by(substitution => substitution.rank())
}

pub spec fn grades_of(outcomes: [Outcome]) -> [Text] {
  outcomes.map(outcome => Text(outcome.grade.name))
}

// It raises a grade, and its lists come from grading the package with just that change.
pub spec fn was_tried(rules: Rules, package: Package, grades: [Text], found: Substitution) -> Bool {
  opaque
  not found.raises.is_empty() and any changed: Package {
    is_change(package, found.change, changed)
      and promises.lists_moves(rules.tables.grades, moves_to(rules, grades, changed), found)
  }
}

pub spec fn is_change(package: Package, change: Change, changed: Package) -> Bool {
  match change {
    :material(swap) => changed.links == package.links and any position, part in package.parts {
      part.name == swap.part
        and part.material == swap.instead_of
        and changed.parts
          == package.parts.with_item_at(position, Part { ..part, material: swap.material })
    }
    :method(swap) => changed.parts == package.parts and any link in package.links {
      package.parts[link.from].name == swap.part
        and package.parts[link.to].name == swap.to
        and link.method == swap.instead_of
        and changed.links.size == package.links.size
        and every position, other in package.links {
          changed.links[position]
            == if other.is_same_attachment(link) {
              Link { ..other, method: swap.method }
            } else {
              other
            }
        }
    }
    :leave_out(_) => false
  }
}

// How each district's grade would move from the one in `grades`, if the package were `changed`.
pub spec fn moves_to(rules: Rules, grades: [Text], changed: Package) -> [GradeChange] {
  districts = rules.tables.districts
  range_list(0, min(districts.size, grades.size)).map(index => GradeChange {
    district: districts[index].name,
    from: grades[index],
    to: recovery.grade_in(rules, districts[index], changed),
    recovered_grams: recovery.recovered_in(rules, districts[index], changed),
  })
}

// The best substitution helps in the most districts, harms in the fewest, and then recovers most.
fn Substitution.rank(self) -> (Int, Int, i128) {
  (-@raises.size, @lowers.size, -@raises.sum(moved => i128(moved.recovered_grams.units)))
}

fn each_candidate(rules: Rules, package: Package, visit: fn(Change, Package)) {
  for position, part in package.parts {
    for swap in material_changes(rules, part) {
      visit(:material(swap), (copy package).with_material(position, swap.material))
    }
  }

  for position, link in package.links {
    for swap in method_changes(rules, package, position) {
      visit(:method(swap), (copy package).with_method(link, swap.method))
    }
  }
}

// The substitutions that the rules offer for a part, in their order.
pub fn material_changes(rules: Rules, part: Part) -> List<MaterialChange> {
  if part.fixed { return [] }
  alternatives(rules.tables.roles[part.role], part.material)
    .map(material => MaterialChange { part: part.name, instead_of: part.material, material })
}

// The same for the attachment at a position. One that's listed twice only has them the first time.
pub fn method_changes(rules: Rules, package: Package, position: Size) -> List<MethodChange> {
  link = package.links[position]
  if package.links[..position].any(earlier => earlier.is_same_attachment(link)) { return [] }
  alternatives(rules.tables.methods[link.method], link.method).map(method => MethodChange {
    part: package.parts[link.from].name,
    to: package.parts[link.to].name,
    instead_of: link.method,
    method,
  })
}

fn alternatives(offered: [Text], current: Str) -> List<Text> {
  Set.of(offered).keys().filter(other => other != current)
}

fn compare(rules: Rules, change: Change, changed: Package, outcomes: [Outcome]) -> Substitution {
  spec scale = rules.tables.grades
  spec moves = moves_to(rules, grades_of(outcomes), changed)
  proved require outcomes.size == rules.tables.districts.size
  proved require every outcome in outcomes { scale.has(outcome.grade) }
  claim result.change == change and promises.lists_moves(scale, moves, result)

  var substitution = Substitution { change, raises: [], lowers: [] }
  for index, district in rules.tables.districts {
    invariant substitution.change == change
      and promises.lists_moves(scale, moves[..index], substitution)

    before = outcomes[index].grade
    after = recovery.evaluate(rules, district, changed)
    proof better_starts_higher(rules, before, after.grade)
    proof better_starts_higher(rules, after.grade, before)
    moved = GradeChange {
      district: district.name,
      from: before.name,
      to: after.grade.name,
      recovered_grams: after.recovered,
    }

    prove moved == moves[index]
    prove moves[..index + 1] == moves[..index] + [moved]
    if after.grade.from_percent > before.from_percent {
      substitution.raises.push(moved)
    } else if after.grade.from_percent < before.from_percent {
      substitution.lowers.push(moved)
    }
  }

  substitution
}

pub proof fn better_starts_higher(rules: Rules, grade: Grade, other: Grade) {
  require rules.tables.grades.has(grade), rules.tables.grades.has(other)
  claim promises.is_better(rules.tables.grades, grade.name, other.name)
    == (grade.from_percent > other.from_percent)
}
