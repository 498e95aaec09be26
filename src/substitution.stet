// Tries each substitution that the association offers, and keeps those that raise a grade.
import ./design { Design, Package }
import ./grading
import ./input { Grams }
import ./promises
import ./recovery { Outcome }
import ./redesign { Change }
import ./rules { Rules }

pub data Substitution {
  change: Change,
  raises: List<GradeChange>,
  // A package is sold everywhere, so a member has to know where the change would do harm.
  lowers: List<GradeChange>,
}

pub data GradeChange { district: Text, from: Text, to: Text, recovered_grams: Grams }

// `package` is the design's own, and `outcomes` has its outcome in each district.
pub fn find(
  rules: Rules,
  design: Design,
  package: Package,
  outcomes: [Outcome],
) -> List<Substitution> {
  require outcomes.size == rules.tables.districts.size
  proved require package.is_of(design)
  proved require every outcome in outcomes { rules.tables.grades.has(outcome.grade) }
  claim every substitution in result { was_tried(rules, design, grades_of(outcomes), substitution) }

  claim every substitution in result {
    substitution.change is not :leave_out(_)
      and promises.is_permitted(design.parts, substitution.change)
  }

  var found = List<Substitution>()
  for change in redesign.offers(rules, design) {
    // Without this, the claim on what's permitted takes the prover's longer search.
    invariant every substitution in found {
      substitution.change is not :leave_out(_)
        and promises.is_permitted(design.parts, substitution.change)
    }

    if not change.is_substitution() { continue }
    tried = compare(rules, change, package.revised(redesign.apply(design, [change])), outcomes)
    if not tried.raises.is_empty() { found.push(tried) }
  }

  found.sorted_by(substitution => substitution.rank())
}

pub spec fn grades_of(outcomes: [Outcome]) -> [Text] {
  outcomes.map(outcome => Text(outcome.grade.name))
}

// It raises a grade, and its lists come from grading the design with just that change.
pub spec fn was_tried(rules: Rules, design: Design, grades: [Text], found: Substitution) -> Bool {
  opaque
  not found.raises.is_empty() and redesign.is_about(design, found.change) and any revision: Design {
    promises.is_redesign(design, found.change, revision) and any changed: Package {
      changed.is_of(revision)
        and promises.lists_moves(rules.tables.grades, moves_to(rules, grades, changed), found)
    }
  }
}

// How each district's grade would move from the one in `grades`, if the package were `changed`.
pub spec fn moves_to(rules: Rules, grades: [Text], changed: Package) -> [GradeChange] {
  districts = rules.tables.districts
  range_list(0, min(districts.size, grades.size)).map(index => GradeChange {
    district: districts[index].name,
    from: grades[index],
    to: recovery.grade_in(rules, districts[index], changed),
    recovered_grams: recovery.recovered_in(rules, districts[index], changed),
  })
}

// The best substitution helps in the most districts, harms in the fewest, and then recovers most.
fn Substitution.rank(self) -> (Int, Int, i128) {
  (-@raises.size, @lowers.size, -@raises.sum(moved => i128(moved.recovered_grams.units)))
}

fn compare(rules: Rules, change: Change, changed: Package, outcomes: [Outcome]) -> Substitution {
  spec scale = rules.tables.grades
  spec moves = moves_to(rules, grades_of(outcomes), changed)
  proved require outcomes.size == rules.tables.districts.size
  proved require every outcome in outcomes { scale.has(outcome.grade) }
  claim result.change == change and promises.lists_moves(scale, moves, result)

  var substitution = Substitution { change, raises: [], lowers: [] }
  for index, district in rules.tables.districts {
    invariant substitution.change == change
      and promises.lists_moves(scale, moves[..index], substitution)

    before = outcomes[index].grade
    after = recovery.evaluate(rules, district, changed)
    proof grading.better_starts_higher(rules, before, after.grade)
    moved = GradeChange {
      district: district.name,
      from: before.name,
      to: after.grade.name,
      recovered_grams: after.recovered,
    }

    prove moved == moves[index]
    if after.grade.is_better_than(before) {
      substitution.raises.push(moved)
    } else if before.is_better_than(after.grade) {
      substitution.lowers.push(moved)
    }
  }

  substitution
}
