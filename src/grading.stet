// The association's scale of grades: how two grades compare, and which one a package gets.
import ./input { Grams, Invalid, Name, Share, named }
import ./promises
import ./rules { Rules }

pub data Grade { name: Name, from_percent: Share }

pub fn Grade.is_better_than(self, other: Grade) -> Bool { @from_percent > other.from_percent }

pub fn Grade.is_at_least(self, other: Grade) -> Bool { not other.is_better_than(self) }

// The code compares thresholds, and the promises compare places on the scale. Those agree.
pub proof fn better_starts_higher(rules: Rules, grade: Grade, other: Grade) {
  require rules.tables.grades.has(grade), rules.tables.grades.has(other)
  claim promises.is_better(rules.tables.grades, grade.name, other.name)
    == (grade.from_percent > other.from_percent)
}

pub fn find(scale: [Grade], name: Str) -> read Grade? {
  scale.first_where(grade => grade.name == name)
}

// The grade that the recovered weight earns, and the one that the package gets.
pub data Award { earned: Grade, grade: Grade }

// Grades a package that weighs `total`, in one district.
pub fn award(rules: Rules, recovered: Grams, total: Grams, spoils_a_stream: Bool) -> Award {
  claim promises.is_earned(rules.tables.grades, result.earned.name, recovered, total)
  claim is_allowed(rules, result.earned, result.grade, spoils_a_stream)
  claim rules.tables.grades.has(result.grade)

  scale = rules.tables.grades
  earned = scale.first_where(
    grade => input.compare_share(recovered, total, grade.from_percent) >= 0
  ) else panic("the last grade starts from 0")
  if spoils_a_stream and rules.tables.best_grade_if_spoiling is some(name) {
    best = find(scale, name) else panic("the rules name a grade on their scale")
    if earned.is_better_than(best) { return Award { earned, grade: best } }
  }

  Award { earned, grade: earned }
}

// Where a stream is spoiled, the grade is the worse of the earned one and the rules' best for that.
pub spec fn is_allowed(rules: Rules, earned: Grade, grade: Grade, spoils_a_stream: Bool) -> Bool {
  opaque
  rules.tables.grades.has(earned)
    and if spoils_a_stream and rules.tables.best_grade_if_spoiling is some(name) {
      any best in rules.tables.grades {
        best.name == name
          and grade == if best.from_percent < earned.from_percent { best } else { earned }
      }
    } else {
      grade == earned
    }
}

pub fn check_scale(scale: [Grade], best_if_spoiling: Text?) fails Invalid {
  input.check_distinct("grade", scale.map(grade => Text(grade.name)))
  if not (scale.last() is some(worst) and worst.from_percent == 0) {
    fail Invalid { place: "grades", problem: "must end with one that starts from 0 percent" }
  }

  for index in 1..scale.size {
    if scale[index].is_at_least(scale[index - 1]) {
      fail Invalid {
        place: named("grade", scale[index].name),
        problem: "must start lower than the grade before it",
      }
    }
  }

  if best_if_spoiling is some(name) and find(scale, name) is none {
    fail input.unknown("best_grade_if_spoiling", "grade", name)
  }
}

pub spec fn is_best_first(scale: [Grade]) -> Bool {
  every worse in 0..scale.size {
    every better in 0..worse { scale[better].from_percent > scale[worse].from_percent }
  }
}
