// A substitution is tried on a changed package, and a member makes it in a changed design. These
// show that both come to the same package, and so to the same grades.
part of recyclability

proof fn promises_are_kept(
  rules: Rules,
  design: Design,
  redesign: Design,
  before: Assessment,
  after: Assessment,
) {
  require any package: Package { package.is_of(design) and is_graded(rules, package, before) }
  require any remade: Package { remade.is_of(redesign) and is_graded(rules, remade, after) }
  claim every suggested in before.substitutions {
    if promises.is_redesign(design, suggested.change, redesign) {
      not suggested.raises.is_empty()
        and promises.lists_moves(
          rules.tables.grades,
          promises.moves_between(before, after),
          suggested,
        )
    }
  }

  spec grades = before.districts.map(found => found.grade)
  prove every package: Package {
    every remade: Package {
      every suggested in before.substitutions {
        if package.is_of(design)
            and is_graded(rules, package, before)
            and remade.is_of(redesign)
            and is_graded(rules, remade, after)
            and promises.is_redesign(design, suggested.change, redesign) {
          not suggested.raises.is_empty()
            and promises.lists_moves(
              rules.tables.grades,
              promises.moves_between(before, after),
              suggested,
            )
        }
      }
    }
  } by {
    tried_package_is_remade(rules, design, redesign, package, remade, grades, suggested)
    prove substitution.moves_to(rules, grades, remade) == promises.moves_between(before, after)
  }
}

proof fn tried_package_is_remade(
  rules: Rules,
  design: Design,
  redesign: Design,
  package: Package,
  remade: Package,
  grades: [Text],
  suggested: Substitution,
) {
  require package.is_of(design), remade.is_of(redesign)
  require substitution.was_tried(rules, package, grades, suggested)
  require promises.is_redesign(design, suggested.change, redesign)
  claim not suggested.raises.is_empty()
  claim promises.lists_moves(
    rules.tables.grades,
    substitution.moves_to(rules, grades, remade),
    suggested,
  )

  prove every changed: Package {
    if substitution.is_change(package, suggested.change, changed) { identical(changed, remade) }
  } by {
    change_is_redesign(design, redesign, package, suggested.change, changed)
    design_has_one_package(redesign, changed, remade)
  }
}

proof fn change_is_redesign(
  design: Design,
  redesign: Design,
  package: Package,
  change: Change,
  changed: Package,
) {
  require package.is_of(design), substitution.is_change(package, change, changed)
  require promises.is_redesign(design, change, redesign)
  claim changed.is_of(redesign)
}

proof fn design_has_one_package(design: Design, a: Package, b: Package) {
  require a.is_of(design), b.is_of(design)
  claim identical(a, b)
}

proof fn plan_is_kept(
  rules: Rules,
  design: Design,
  plan: Plan,
  before: Assessment,
  after: Assessment,
) {
  spec grades = before.districts.map(found => found.grade)

  require any package: Package { package.is_of(design) and is_graded(rules, package, before) }
  require any remade: Package {
    remade.is_of(plan.design) and is_graded(rules, remade, after)
  }

  require after.grams == plan.design.parts.sum(part => part.grams)
  require planning.was_graded(rules, grades, plan)

  claim promises.is_kept(rules.tables.grades, plan, before, after)

  prove every changed: Package {
    every remade: Package {
      if changed.is_of(plan.design)
          and remade.is_of(plan.design)
          and is_graded(rules, remade, after) {
        substitution.moves_to(rules, grades, changed) == promises.moves_between(before, after)
      }
    }
  } by {
    design_has_one_package(plan.design, changed, remade)
  }
}
