// Sums up a package's results over all the districts, by the people who live in each.
import ./input { Grams }
import ./recyclability { DistrictResult }
import ./rules { Rules }

pub data Country {
  population: Int,
  // Each district counts in proportion to its population.
  recovered_grams: Grams,
  discarded_grams: Grams,
  // Every grade on the scale, best first.
  grades: List<GradeTally>,
}

// How many districts get a grade, and how many people live in them.
pub data GradeTally { grade: Text, districts: Int, population: Int }

// `results` has the result in each district of a package that weighs `grams`. Returns none if the
// districts have no populations.
pub fn sum_up(rules: Rules, grams: Grams, results: [DistrictResult]) -> Country? {
  var grades =
    rules.tables.grades.map(grade => GradeTally { grade: grade.name, districts: 0, population: 0 })
  var population = 0, weighted_milligrams: i128 = 0
  for index, found in results {
    people = try rules.tables.districts[index].population
    population += people
    weighted_milligrams += i128(found.recovered_grams.units) * people

    edit tally = grades.first_where(tally => tally.grade == found.grade)
      else panic("every district's grade is on the scale")
    tally.districts += 1
    tally.population += people
  }

  average = weighted_milligrams.div_round(population, :half_up)
    else panic("there's a district, and someone lives there")
  recovered_grams = Grams.units(Int(average))

  // The rest is the discarded average to the nearest milligram. Rounding that on its own would add
  // a milligram to the package wherever both averages end in exactly a half.
  Country { population, recovered_grams, discarded_grams: grams - recovered_grams, grades }
}
