// The library's entry point. It uses no files or other ports.
part proofs/results, proofs/grades, proofs/redesigns

import json { Json }
import ./blame { Responsibility }
import ./country { Country }
import ./design { Design, Package, Part }
import ./grading
import ./input { Grams, Invalid }
import ./journey { Journey }
import ./planning { Aim, Plan }
import ./promises
import ./recovery { Contamination, Fate, Outcome }
import ./rules { District, Rules, Stage }
import ./substitution { Substitution }

pub data Assessment {
  package: Text,
  grams: Grams,
  // This is none unless the districts have populations.
  country: Country?,
  districts: List<DistrictResult>,
  substitutions: List<Substitution>,
  // This is none unless there's an aim.
  plan: Plan?,
}

pub data DistrictResult {
  district: Text,
  grade: Text,
  // This is none unless spoiling a stream has lowered the grade.
  held_down: HeldDown?,
  recovered_grams: Grams,
  discarded_grams: Grams,
  parts: List<PartResult>,
  contaminations: List<Contamination>,
  // The costliest comes first.
  responsible: List<Responsibility>,
}

// The grade that the recovered weight earned, and every part that's in a stream which gets too much
// of its material, in the design's order.
pub data HeldDown { from: Text, by: List<Text> }

pub data PartResult {
  name: Text,
  material: Text,
  grams: Grams,
  service: Text?,
  stages: List<Text>,
  fate: Fate,
}

pub Assessment is Json

// Grades a design in every district, in the order that the rules list them, and sums those up if
// they have populations. With an aim, it also plans the changes that reach it.
pub fn assess(rules: Rules, design: Design, aim: Aim? = none) -> Assessment fails Invalid {
  // SPEC.md's three rules.
  claim if succeeds { promises.weights_add_up(design, result) }
  claim if succeeds { promises.parts_travel_together(rules, design, result) }
  claim if succeeds { promises.recovers_only_what_is_collected(rules, result) }

  // The other rules that one assessment has to keep.
  claim if succeeds { promises.leaves_nothing_out(rules, design, result) }
  claim if succeeds { promises.judges_each_stream(rules, design, result) }
  claim if succeeds { promises.blames_each_loss(rules, design, result) }
  claim if succeeds { promises.grades_fairly(rules, design, result) }
  claim if succeeds { promises.sums_up_the_country(rules, result) }
  claim if succeeds { promises.advises_only_what_is_permitted(design, result) }
  claim if succeeds { promises.plans_for_the_aim(aim, result) }

  // The two lemmas below rest on these, and say what they mean for a member.
  claim if aim is none { succeeds == (Package.new(rules, design) succeeds) }
  claim if succeeds { comes_from_grading(rules, design, result) }

  package = Package.new(rules, design)
  districts = rules.tables.districts
  outcomes = districts.map(district => recovery.evaluate(rules, district, package))
  results = List.filled_by(
    districts.size,
    index => district_result(rules, districts[index], package, outcomes[index]),
  )
  prove every found in results { promises.keeps_parts_together(rules, design, found) }

  prove every index, found in results {
    promises.recovers_nothing_spoiled(rules, design, found)
  } by {
    judged_streams_are_clean(rules, districts[index], design, found)
  }

  assessment = Assessment {
    package: design.name,
    grams: package.grams,
    country: country.sum_up(rules, package.grams, results),
    districts: results,
    substitutions: substitution.find(rules, design, package, outcomes),
    plan: aim.map(wanted => planning.find(rules, design, package, outcomes, wanted)),
  }

  prove substitution.grades_of(outcomes) == assessment.districts.map(found => found.grade)
  assessment
}

// A member who makes a suggested substitution, and has the new design assessed, sees a grade rise.
// The grades that rise and fall are just those that it listed, with the weights that it gave.
pub proof fn substitution_gives_its_grades(rules: Rules, design: Design, redesign: Design) {
  claim if assess(rules, design) returns before {
    if assess(rules, redesign) returns after {
      every suggested in before.substitutions {
        if promises.is_redesign(design, suggested.change, redesign) {
          not suggested.raises.is_empty()
            and promises.lists_moves(
              rules.tables.grades,
              promises.moves_between(before, after),
              suggested,
            )
        }
      }
    }
  }

  if assess(rules, design) returns before {
    if assess(rules, redesign) returns after {
      promises_are_kept(rules, design, redesign, before, after)
    }
  }
}

// A member who has a plan's design assessed finds that it's accepted, with just the grades and
// weights that the plan gave. No grade is lower than before.
pub proof fn plan_gives_its_grades(rules: Rules, design: Design, aim: Aim) {
  claim if assess(rules, design, aim) returns before {
    before.plan is some(plan)
      and plan.aim == aim.grade
      and if assess(rules, plan.design) returns after {
        promises.is_kept(rules.tables.grades, plan, before, after)
      }
  }

  claim if assess(rules, design, aim) returns before {
    before.plan is some(plan) and not (assess(rules, plan.design) fails _)
  }

  if assess(rules, design, aim) returns before {
    if before.plan is some(plan) {
      if assess(rules, plan.design) returns after {
        plan_is_kept(rules, design, plan, before, after)
      }
    }
  }
}

// The grades come from grading the design, and those of each substitution and of the plan from
// grading it with their changes.
spec fn comes_from_grading(rules: Rules, design: Design, assessment: Assessment) -> Bool {
  grades = assessment.districts.map(found => found.grade)
  (any package: Package {
    package.is_of(design) and is_graded(rules, package, assessment)
  })
    and (every found in assessment.substitutions {
      substitution.was_tried(rules, design, grades, found)
    })
    and if assessment.plan is some(plan) { planning.was_graded(rules, grades, plan) }
}

// The grades are those of this package.
spec fn is_graded(rules: Rules, package: Package, assessment: Assessment) -> Bool {
  opaque
  assessment.districts.size == rules.tables.districts.size
    and every index, district in rules.tables.districts {
      assessment.districts[index].district == district.name
        and assessment.districts[index].grade == recovery.grade_in(rules, district, package)
        and assessment.districts[index].recovered_grams
          == recovery.recovered_in(rules, district, package)
    }
}

fn district_result(
  rules: Rules,
  district: District,
  package: Package,
  outcome: Outcome,
) -> DistrictResult {
  proved require outcome.keeps_parts_together(rules, package) and outcome.fates_match_journeys()
  proved require promises.is_judged(
    rules, district, package.parts, outcome.fates, outcome.contaminations,
  )
  proved require outcome.has_allowed_grade(rules)
    and promises.is_earned(
      rules.tables.grades, outcome.earned.name, outcome.recovered, package.grams,
    )
  claim promises.fates_in(result) == outcome.fates
  claim promises.earns_its_grade(rules.tables.grades, package.grams, result)
  claim promises.is_marked_down_fairly(rules, package.parts, package.grams, result)
  claim promises.explains_holding_down(rules, package.parts, result)
  claim every link in package.links {
    promises.travel_together(
      rules.tables.stages,
      link.method,
      result.parts[link.from],
      result.parts[link.to],
    )
  }

  parts =
    List.filled_by(package.parts.size, position => part_result(rules, package, outcome, position))

  found = DistrictResult {
    district: district.name,
    grade: outcome.grade.name,
    held_down: held_down(package, outcome),
    recovered_grams: outcome.recovered,
    discarded_grams: outcome.discarded,
    parts,
    contaminations: outcome.contaminations,
    responsible: blame.responsibilities(rules, district, package, outcome),
  }

  proof grade_is_fair(rules, district, package, outcome, found)
  found
}

fn held_down(package: Package, outcome: Outcome) -> HeldDown? {
  proved require outcome.trace.journeys.size == package.parts.size
  claim tells_holding_down(package, outcome, result)

  if outcome.grade.name == outcome.earned.name { return none }
  HeldDown {
    from: outcome.earned.name,
    by: blame.all_contaminants(package, outcome)
      .map(position => Text(package.parts[position].name)),
  }
}

fn part_result(rules: Rules, package: Package, outcome: Outcome, position: Size) -> PartResult {
  claim shows(
    rules.tables.stages,
    package.parts[position],
    outcome.trace.journeys[position],
    result,
  )
  claim result.fate == outcome.fates[position]

  part = package.parts[position]
  trip = outcome.trace.journeys[position]
  PartResult {
    name: part.name,
    material: part.material,
    grams: part.grams,
    service: trip.service,
    stages: trip.stages.map(index => Text(rules.tables.stages[index].name)),
    fate: outcome.fates[position],
  }
}
