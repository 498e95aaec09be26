// A substitution or a plan is graded on one package, and the member's new design on another. These
// show that both are the same package, and so get the same grades.
part of recyclability

proof fn promises_are_kept(
  rules: Rules,
  design: Design,
  redesign: Design,
  before: Assessment,
  after: Assessment,
) {
  spec grades = before.districts.map(found => found.grade)

  require any package: Package { package.is_of(design) and is_graded(rules, package, before) }
  require every found in before.substitutions {
    substitution.was_tried(rules, design, grades, found)
  }

  require any remade: Package { remade.is_of(redesign) and is_graded(rules, remade, after) }

  claim every suggested in before.substitutions {
    if promises.is_redesign(design, suggested.change, redesign) {
      not suggested.raises.is_empty()
        and promises.lists_moves(
          rules.tables.grades,
          promises.moves_between(before, after),
          suggested,
        )
    }
  }

  prove every package: Package {
    every remade: Package {
      every suggested in before.substitutions {
        if package.is_of(design)
            and is_graded(rules, package, before)
            and remade.is_of(redesign)
            and is_graded(rules, remade, after)
            and promises.is_redesign(design, suggested.change, redesign) {
          not suggested.raises.is_empty()
            and promises.lists_moves(
              rules.tables.grades,
              promises.moves_between(before, after),
              suggested,
            )
        }
      }
    }
  } by {
    tried_package_is_remade(rules, design, redesign, package, remade, grades, suggested)
    prove substitution.moves_to(rules, grades, remade) == promises.moves_between(before, after)
  }
}

proof fn tried_package_is_remade(
  rules: Rules,
  design: Design,
  redesign: Design,
  package: Package,
  remade: Package,
  grades: [Text],
  suggested: Substitution,
) {
  require package.is_of(design), remade.is_of(redesign)
  require substitution.was_tried(rules, design, grades, suggested)
  require promises.is_redesign(design, suggested.change, redesign)
  claim not suggested.raises.is_empty()
  claim promises.lists_moves(
    rules.tables.grades,
    substitution.moves_to(rules, grades, remade),
    suggested,
  )

  prove every revision: Design {
    every changed: Package {
      if promises.is_redesign(design, suggested.change, revision) and changed.is_of(revision) {
        identical(changed, remade)
      }
    }
  } by {
    design_has_one_package(redesign, changed, remade)
  }
}

proof fn design_has_one_package(design: Design, a: Package, b: Package) {
  require a.is_of(design), b.is_of(design)
  claim identical(a, b)
}

proof fn plan_is_kept(
  rules: Rules,
  design: Design,
  plan: Plan,
  before: Assessment,
  after: Assessment,
) {
  spec grades = before.districts.map(found => found.grade)

  require any package: Package { package.is_of(design) and is_graded(rules, package, before) }
  require any remade: Package {
    remade.is_of(plan.design) and is_graded(rules, remade, after)
  }

  require after.grams == plan.design.parts.sum(part => part.grams)
  require planning.was_graded(rules, grades, plan)

  claim promises.is_kept(rules.tables.grades, plan, before, after)

  prove every changed: Package {
    every remade: Package {
      if changed.is_of(plan.design)
          and remade.is_of(plan.design)
          and is_graded(rules, remade, after) {
        substitution.moves_to(rules, grades, changed) == promises.moves_between(before, after)
      }
    }
  } by {
    design_has_one_package(plan.design, changed, remade)
  }
}
