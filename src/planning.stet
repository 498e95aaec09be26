// Finds the fewest changes that bring the most districts to a grade.
part proofs/search

import parallel
import ./design { Design, Package }
import ./grading { Grade }
import ./input { Grams, Invalid }
import ./promises
import ./recovery { Outcome }
import ./redesign { Change }
import ./rules { Rules }
import ./substitution { GradeChange }
import ./survey

pub const default_max_changes = 3
const most_changes = 4

pub data Aim { grade: Text, max_changes: Int = default_max_changes }

pub data Plan {
  aim: Text,
  // The changed package's weight.
  grams: Grams,
  changes: List<Change>,
  // Every district, even one whose grade stays the same.
  districts: List<GradeChange>,
  // The districts that are still below the aim.
  short: List<Text>,
  design: Design,
}

// Returns the grade that's aimed at, unless the aim is one that can't be asked for.
pub fn Aim.check(self, rules: Rules) -> Grade fails Invalid {
  if not (1 <= @max_changes <= most_changes) {
    fail Invalid { place: "max changes", problem: "must be from 1 to {most_changes}" }
  }

  grading.find(rules.tables.grades, @grade) else fail input.unknown("aim", "grade", @grade)
}

// `package` is the design's own, and `outcomes` has its outcome in each district.
pub fn find(rules: Rules, design: Design, package: Package, outcomes: [Outcome], aim: Aim) -> Plan
    fails Invalid {
  proved require package.is_of(design)
  proved require outcomes.size == rules.tables.districts.size
  proved require every outcome in outcomes { rules.tables.grades.has(outcome.grade) }
  claim if succeeds { promises.respects_parts(design, result) }
  claim if succeeds {
    result.aim == aim.grade and was_graded(rules, substitution.grades_of(outcomes), result)
  }

  search = Search {
    rules,
    design,
    package,
    before: outcomes.map(outcome => outcome.grade),
    aim: aim.check(rules),
    offers: redesign.offers(rules, design),
  }

  search.plan_of(search.changes(search.best(aim.max_changes).picks))
}

// The plan's design passes the checks, and its figures come from grading that design.
pub spec fn was_graded(rules: Rules, grades: [Text], plan: Plan) -> Bool {
  opaque
  Package.new(rules, plan.design) succeeds
    and promises.sums_up_moves(rules.tables.grades, plan)
    and any changed: Package {
      changed.is_of(plan.design)
        and plan.grams == changed.grams
        and plan.districts == substitution.moves_to(rules, grades, changed)
    }
}

type Search {
  rules: read Rules,
  design: read Design,
  package: read Package,
  // The unchanged package's grade in each district.
  before: List<Grade>,
  aim: Grade,
  offers: List<Change>,
}

// An allowed plan. `picks` has its changes' positions among the offers, and the discarded weight is
// in milligrams, over all the districts.
data Candidate { picks: List<Size>, at_aim: Int, discarded: i128 }

fn Search.best(self, max_changes: Int) -> Candidate {
  proved require max_changes >= 0 and @before.size == @rules.tables.districts.size
  claim result.picks.size <= max_changes and @is_found(result)
  claim every other: Candidate {
    if @is_found(other) and other.picks.size <= max_changes { result.is_as_good_as(other) }
  }

  var best = @candidate([]) else panic("the plan of no changes is allowed")
  for size in 1..max_changes + 1 {
    invariant best.picks.size < size and @is_found(best)

    // It's the best of all the shorter plans.
    invariant every other: Candidate {
      if @is_found(other) and other.picks.size < size { best.is_as_good_as(other) }
    }

    if best.at_aim == @before.size { break }

    // More changes are only worth making for more districts.
    if @best_adding(size, []) is some(longer) and longer.at_aim > best.at_aim { best = longer }
  }

  best
}

// The best plan that adds `count` later offers to those that are `picked`. Changes that don't help
// alone may help together, so every combination has to be tried.
fn Search.best_adding(self, count: Size, picked: [Size]) -> Candidate? {
  proved require @is_selection(picked) and @before.size == @rules.tables.districts.size
  claim @is_best_from(picked, picked.size + count, result)

  if count == 0 { return @candidate(picked) }

  first = if picked.last() is some(last) { last + 1 } else { 0 }
  branches = parallel.filled_by(@offers.size - first, skipped => {
    next = first + skipped
    if picked.any(earlier => redesign.clash(@offers[earlier], @offers[next])) { return none }
    @best_adding(count - 1, picked + [next])
  })

  best = first_best(branches)
  proof best_branch_is_best(self, picked, picked.size + count, first, branches, best)
  best
}

// A tie goes to the first, which has the earlier change.
fn first_best(candidates: [Candidate?]) -> Candidate? {
  claim is_best_of(candidates, result)

  candidates.filter_map(found => found).min_by(found => found.rank())
}

// Of plans with as many changes, the best has the most districts at the aim, and then discards
// least.
fn Candidate.rank(self) -> (Int, i128) { (-@at_aim, @discarded) }

fn Search.changes(self, picks: [Size]) -> List<Change> { picks.map(position => @offers[position]) }

// Returns none if the changes aren't allowed.
fn Search.candidate(self, picks: [Size]) -> Candidate? {
  claim if result is some(found) {
    found.picks == picks and found.at_aim <= @rules.tables.districts.size
  }

  changed = try redesign.remake(@rules, @design, @package, @changes(picks))
  var found = Candidate { picks, at_aim: 0, discarded: 0 }
  for index, after in survey.marks(@rules, changed) {
    if not after.grade.is_at_least(@before[index]) { return none }
    if after.grade.is_at_least(@aim) { found.at_aim += 1 }
    found.discarded += i128(changed.grams.units - after.recovered.units)
  }

  found
}

// The search only chooses the changes. What's promised comes from grading their design afresh, in
// just the way that an assessment will.
fn Search.plan_of(self, changes: [Change]) -> Plan fails Invalid {
  spec scale = @rules.tables.grades
  proved require @before.size == @rules.tables.districts.size
  proved require scale.has(@aim) and every grade in @before { scale.has(grade) }
  claim if succeeds {
    result.aim == @aim.name
      and result.changes == changes
      and result.design == redesign.apply(@design, changes)
  }

  claim if succeeds {
    was_graded(@rules, @before.map(grade => Text(grade.name)), result)
  }

  design = redesign.apply(@design, changes)
  changed = Package.new(@rules, design)
  spec moves = substitution.moves_to(@rules, @before.map(grade => Text(grade.name)), changed)
  var districts = List<GradeChange>(), short = List<Text>()
  for index, district in @rules.tables.districts {
    invariant districts == moves[..index]
    invariant every moved in districts { not promises.is_better(scale, moved.from, moved.to) }
    invariant short == promises.short_of(scale, @aim.name, districts)

    after = recovery.evaluate(@rules, district, changed)
    proof grading.better_starts_higher(@rules, @before[index], after.grade)
    proof grading.better_starts_higher(@rules, @aim, after.grade)
    if not after.grade.is_at_least(@before[index]) { panic("an allowed plan lowers no grade") }
    if not after.grade.is_at_least(@aim) { short.push(district.name) }
    moved = GradeChange {
      district: district.name,
      from: @before[index].name,
      to: after.grade.name,
      recovered_grams: after.recovered,
    }

    prove moved == moves[index]
    districts.push(moved)
  }

  Plan { aim: @aim.name, grams: changed.grams, changes, districts, short, design }
}
