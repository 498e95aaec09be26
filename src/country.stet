// Sums up a package's results over all the districts, by the people who live in each.
import ./input { Grams }
import ./promises { sum_by_person }
import ./recyclability { DistrictResult }
import ./rules { Rules }

pub data Country {
  population: Int,
  // Each district counts in proportion to its population.
  recovered_grams: Grams,
  discarded_grams: Grams,
  // Every grade on the scale, best first.
  grades: List<GradeTally>,
}

// How many districts get a grade, and how many people live in them.
pub data GradeTally { grade: Text, districts: Int, population: Int }

// `results` has the result in each district of a package that weighs `grams`. Returns none if the
// districts have no populations.
pub fn sum_up(rules: Rules, grams: Grams, results: [DistrictResult]) -> Country? {
  proved require results.size == rules.tables.districts.size
  proved require every found in results {
    found.recovered_grams >= 0 and found.recovered_grams + found.discarded_grams == grams
  }

  claim every district in rules.tables.districts {
    (result is none) == (district.population is none)
  }

  claim if result is some(summary) { summary.recovered_grams + summary.discarded_grams == grams }
  claim if result is some(summary) { promises.averages_weights(rules, results, summary) }
  claim if result is some(summary) { promises.tallies_grades(rules, results, summary.grades) }
  claim if result is some(summary) { promises.counts_everyone_once(rules, summary) }

  var grades =
    rules.tables.grades.map(grade => GradeTally { grade: grade.name, districts: 0, population: 0 })
  var population = 0, weighted_milligrams: i128 = 0
  for index, found in results {
    invariant every district in rules.tables.districts[..index] { district.population is not none }
    invariant population
      == rules.tables.districts[..index].sum(district => district.population else 0)
    invariant weighted_milligrams
      == sum_by_person(rules, results[..index], done => done.recovered_grams.units)
    invariant grams.units * population - weighted_milligrams
      == sum_by_person(rules, results[..index], done => done.discarded_grams.units)
    invariant grades.sum(tally => tally.population) == population
    invariant grades.sum(tally => tally.districts) == index
    invariant promises.tallies_grades(rules, results[..index], grades)

    people = try rules.tables.districts[index].population
    population += people
    weighted_milligrams += i128(found.recovered_grams.units) * people

    edit tally = grades.first_where(tally => tally.grade == found.grade)
      else panic("every district's grade is on the scale")
    tally.districts += 1
    tally.population += people
  }

  average = weighted_milligrams.div_round(population, :half_up)
    else panic("there's a district, and someone lives there")
  recovered_grams = Grams.units(Int(average))

  // The rest is the discarded average to the nearest milligram. Rounding that on its own would add
  // a milligram to the package wherever both averages end in exactly a half.
  Country { population, recovered_grams, discarded_grams: grams - recovered_grams, grades }
}
