// The library's entry point. It uses no files or other ports.
part proofs/results, proofs/grades, proofs/redesigns

import json { Json }
import ./blame { Responsibility }
import ./country { Country }
import ./design { Design, Package, Part }
import ./input { Grams, Invalid }
import ./journey { Journey }
import ./planning { Aim, Plan }
import ./promises
import ./recovery { Contamination, Fate, Outcome }
import ./rules { District, Rules, Stage }
import ./substitution { Substitution }

pub data Assessment {
  package: Text,
  grams: Grams,
  // This is none unless the districts have populations.
  country: Country?,
  districts: List<DistrictResult>,
  substitutions: List<Substitution>,
  // This is none unless there's an aim.
  plan: Plan?,
}

pub data DistrictResult {
  district: Text,
  grade: Text,
  // This is none unless spoiling a stream has lowered the grade.
  held_down: HeldDown?,
  recovered_grams: Grams,
  discarded_grams: Grams,
  parts: List<PartResult>,
  contaminations: List<Contamination>,
  // The costliest comes first.
  responsible: List<Responsibility>,
}

// The grade that the recovered weight earned, and every part that's in a stream which gets too much
// of its material, in the design's order.
pub data HeldDown { from: Text, by: List<Text> }

pub data PartResult {
  name: Text,
  material: Text,
  grams: Grams,
  service: Text?,
  stages: List<Text>,
  fate: Fate,
}

pub Assessment is Json

// Grades a design in every district, in the order that the rules list them, and sums those up if
// they have populations. With an aim, it also plans the changes that reach it.
pub fn assess(rules: Rules, design: Design, aim: Aim? = none) -> Assessment fails Invalid {
  claim if succeeds {
    result.grams == design.parts.sum(part => part.grams)
      and result.districts.size == rules.tables.districts.size
      and every index, district in rules.tables.districts {
        is_sound(district, design.parts, result.grams, result.districts[index])
      }
  }

  claim if succeeds {
    every found in result.districts {
      promises.lists_every_part(design, found)
        and promises.keeps_parts_together(rules, design, found)
    }
  }

  claim if succeeds {
    every index, district in rules.tables.districts {
      found = result.districts[index]
      promises.is_judged(
        rules,
        district,
        design.parts,
        promises.fates_in(found),
        found.contaminations,
      ) and promises.recovers_nothing_spoiled(rules, design, found)
    }
  }

  claim if succeeds {
    every found in result.districts {
      promises.accounts_for_each_loss(design.parts, promises.fates_in(found), found.responsible)
        and promises.blames_contaminants(
          rules,
          design.parts,
          promises.fates_in(found),
          found.responsible,
        )
    }
  }

  claim if succeeds {
    every found in result.districts {
      promises.earns_its_grade(rules.tables.grades, result.grams, found)
        and promises.is_marked_down_fairly(rules, design.parts, result.grams, found)
        and promises.explains_holding_down(rules, design.parts, found)
    }
  }

  claim if succeeds {
    every found in result.substitutions {
      found.change is not :leave_out(_) and promises.is_permitted(design.parts, found.change)
    }
  }

  claim if succeeds {
    every district in rules.tables.districts {
      (result.country is none) == (district.population is none)
    }
  }

  claim if succeeds and result.country is some(summary) {
    summary.recovered_grams + summary.discarded_grams == result.grams
      and promises.averages_weights(rules, result.districts, summary)
      and promises.tallies_grades(rules, result.districts, summary.grades)
      and promises.counts_everyone_once(rules, summary)
  }

  claim if succeeds { (result.plan is none) == (aim is none) }
  claim if succeeds and result.plan is some(plan) { promises.respects_parts(design, plan) }

  // What this means for a member is in `substitution_gives_its_grades`.
  claim if succeeds {
    any package: Package { package.is_of(design) and is_graded(rules, package, result) }
  }

  claim if succeeds {
    every found in result.substitutions {
      substitution.was_tried(rules, design, result.districts.map(district => district.grade), found)
    }
  }

  // And what these mean is in `plan_gives_its_grades`.
  claim if aim is none { succeeds == (Package.new(rules, design) succeeds) }
  claim if succeeds and result.plan is some(plan) {
    aim?.grade == plan.aim
      and planning.was_graded(rules, result.districts.map(found => found.grade), plan)
  }

  package = Package.new(rules, design)
  districts = rules.tables.districts
  outcomes = districts.map(district => recovery.evaluate(rules, district, package))
  results = List.filled_by(
    districts.size,
    index => district_result(rules, districts[index], package, outcomes[index]),
  )
  prove every found in results { promises.keeps_parts_together(rules, design, found) }

  prove every index, found in results {
    promises.recovers_nothing_spoiled(rules, design, found)
  } by {
    judged_streams_are_clean(rules, districts[index], design, found)
  }

  assessment = Assessment {
    package: design.name,
    grams: package.grams,
    country: country.sum_up(rules, package.grams, results),
    districts: results,
    substitutions: substitution.find(rules, design, package, outcomes),
    plan: aim.map(wanted => planning.find(rules, design, package, outcomes, wanted)),
  }

  prove substitution.grades_of(outcomes) == assessment.districts.map(found => found.grade)
  assessment
}

// A member who makes a suggested substitution, and has the new design assessed, sees a grade rise.
// The grades that rise and fall are just those that it listed, with the weights that it gave.
pub proof fn substitution_gives_its_grades(rules: Rules, design: Design, redesign: Design) {
  claim if assess(rules, design) returns before {
    if assess(rules, redesign) returns after {
      every suggested in before.substitutions {
        if promises.is_redesign(design, suggested.change, redesign) {
          not suggested.raises.is_empty()
            and promises.lists_moves(
              rules.tables.grades,
              promises.moves_between(before, after),
              suggested,
            )
        }
      }
    }
  }

  if assess(rules, design) returns before {
    if assess(rules, redesign) returns after {
      promises_are_kept(rules, design, redesign, before, after)
    }
  }
}

// A member who has a plan's design assessed finds that it's accepted, with just the grades and
// weights that the plan gave. No grade is lower than before.
pub proof fn plan_gives_its_grades(rules: Rules, design: Design, aim: Aim) {
  claim if assess(rules, design, aim) returns before {
    before.plan is some(plan)
      and plan.aim == aim.grade
      and if assess(rules, plan.design) returns after {
        promises.is_kept(rules.tables.grades, plan, before, after)
      }
  }

  claim if assess(rules, design, aim) returns before {
    before.plan is some(plan) and not (assess(rules, plan.design) fails _)
  }

  if assess(rules, design, aim) returns before {
    if before.plan is some(plan) {
      if assess(rules, plan.design) returns after {
        plan_is_kept(rules, design, plan, before, after)
      }
    }
  }
}

// The grades are those of this package.
spec fn is_graded(rules: Rules, package: Package, assessment: Assessment) -> Bool {
  opaque
  assessment.districts.size == rules.tables.districts.size
    and every index, district in rules.tables.districts {
      assessment.districts[index].district == district.name
        and assessment.districts[index].grade == recovery.grade_in(rules, district, package)
        and assessment.districts[index].recovered_grams
          == recovery.recovered_in(rules, district, package)
    }
}

spec fn is_sound(district: District, parts: [Part], total: Grams, found: DistrictResult) -> Bool {
  found.district == district.name
    and found.parts.size == parts.size
    and found.recovered_grams + found.discarded_grams == total
    and found.recovered_grams
      == range_list(0, parts.size).sum(position => if found.parts[position].fate is :recovered(_) {
        Grams(parts[position].grams)
      } else {
        0
      })
    and every position, part in parts {
      if found.parts[position].fate is :recovered(_) {
        promises.is_collected(district, part.material)
      }
    }
}

fn district_result(
  rules: Rules,
  district: District,
  package: Package,
  outcome: Outcome,
) -> DistrictResult {
  proved require outcome.keeps_parts_together(rules, package) and outcome.fates_match_journeys()
  proved require promises.is_judged(
    rules, district, package.parts, outcome.fates, outcome.contaminations,
  )
  proved require outcome.has_allowed_grade(rules)
    and promises.is_earned(
      rules.tables.grades, outcome.earned.name, outcome.recovered, package.grams,
    )
  claim promises.fates_in(result) == outcome.fates
  claim promises.earns_its_grade(rules.tables.grades, package.grams, result)
  claim promises.is_marked_down_fairly(rules, package.parts, package.grams, result)
  claim promises.explains_holding_down(rules, package.parts, result)
  claim every link in package.links {
    promises.travel_together(
      rules.tables.stages,
      link.method,
      result.parts[link.from],
      result.parts[link.to],
    )
  }

  parts =
    List.filled_by(package.parts.size, position => part_result(rules, package, outcome, position))

  found = DistrictResult {
    district: district.name,
    grade: outcome.grade.name,
    held_down: held_down(package, outcome),
    recovered_grams: outcome.recovered,
    discarded_grams: outcome.discarded,
    parts,
    contaminations: outcome.contaminations,
    responsible: blame.responsibilities(rules, district, package, outcome),
  }

  proof grade_is_fair(rules, district, package, outcome, found)
  found
}

fn held_down(package: Package, outcome: Outcome) -> HeldDown? {
  proved require outcome.trace.journeys.size == package.parts.size
  claim tells_holding_down(package, outcome, result)

  if outcome.grade.name == outcome.earned.name { return none }
  HeldDown {
    from: outcome.earned.name,
    by: blame.all_contaminants(package, outcome)
      .map(position => Text(package.parts[position].name)),
  }
}

fn part_result(rules: Rules, package: Package, outcome: Outcome, position: Size) -> PartResult {
  claim shows(
    rules.tables.stages,
    package.parts[position],
    outcome.trace.journeys[position],
    result,
  )
  claim result.fate == outcome.fates[position]

  part = package.parts[position]
  trip = outcome.trace.journeys[position]
  PartResult {
    name: part.name,
    material: part.material,
    grams: part.grams,
    service: trip.service,
    stages: trip.stages.map(index => Text(rules.tables.stages[index].name)),
    fate: outcome.fates[position],
  }
}
