// Ties a grade that's held down to the streams that the package spoils.
part of recyclability

spec fn tells_holding_down(package: Package, outcome: Outcome, found: HeldDown?) -> Bool {
  match found {
    none => outcome.grade.name == outcome.earned.name
    some(held) => outcome.grade.name != outcome.earned.name
      and held.from == outcome.earned.name
      and held.by == blame.listed_positions(package, outcome)
        .map(position => Text(package.parts[position].name))
  }
}

proof fn grade_is_fair(
  rules: Rules,
  district: District,
  package: Package,
  outcome: Outcome,
  found: DistrictResult,
) {
  spec scale = rules.tables.grades

  require outcome.fates_match_journeys(), outcome.has_allowed_grade(rules)
  require promises.is_judged(rules, district, package.parts, outcome.fates, outcome.contaminations)
  require promises.is_earned(scale, outcome.earned.name, outcome.recovered, package.grams)
  require found.grade == outcome.grade.name, found.recovered_grams == outcome.recovered
  require promises.fates_in(found) == outcome.fates
  require tells_holding_down(package, outcome, found.held_down)

  claim promises.earns_its_grade(scale, package.grams, found)
  claim promises.is_marked_down_fairly(rules, package.parts, package.grams, found)
  claim promises.explains_holding_down(rules, package.parts, found)

  spoiling_is_listed(rules, district, package.parts, outcome.fates, outcome.contaminations)
  contaminants_are_named(rules, district, package, outcome)
  grading.better_starts_higher(rules, outcome.earned, outcome.grade)
}

proof fn spoiling_is_listed(
  rules: Rules,
  district: District,
  parts: [Part],
  fates: [Fate],
  contaminations: [Contamination],
) {
  require promises.is_judged(rules, district, parts, fates, contaminations)
  claim promises.spoils_a_stream(rules, parts, fates) == not contaminations.is_empty()
}

proof fn contaminants_are_named(
  rules: Rules,
  district: District,
  package: Package,
  outcome: Outcome,
) {
  require outcome.fates_match_journeys()
  require promises.is_judged(rules, district, package.parts, outcome.fates, outcome.contaminations)
  claim promises.contaminant_names(rules, package.parts, outcome.fates)
    == blame.listed_positions(package, outcome).map(position => Text(package.parts[position].name))
}
