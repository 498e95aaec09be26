// Grades a package in every district, for a search that has thousands of packages to grade.
//
// Districts that send each piece to the same place get the same journeys and contaminations, so
// those are worked out once. What's left to differ is which materials each district collects.
import ./design { Package }
import ./grading { Grade }
import ./input { Grams }
import ./journey
import ./positions { positions_where }
import ./recovery { Outcome }
import ./rules { Destination, Rules }

pub data Mark { grade: Grade, recovered: Grams }

// The positions of the parts that are recovered wherever their materials are collected.
data Yield { recoverable: List<Size>, spoils_a_stream: Bool }

// The grade and the recovered weight that `recovery.evaluate` gives in each district.
pub fn marks(rules: Rules, package: Package) -> List<Mark> {
  materials = journey.main_materials(package)
  var yields = Map<List<Destination?>, Yield>()
  rules.tables.districts.map(district => {
    starts = materials.map(material => district.service_for(material)?.to)
    shared =
      yields.get_or_insert_by(starts, () => yield_of(recovery.evaluate(rules, district, package)))
    recovered = shared.recoverable.sum(position => {
      part = package.parts[position]
      if district.collects(part.material) { Grams(part.grams) } else { 0 }
    })

    award = grading.award(rules, recovered, package.grams, shared.spoils_a_stream)
    Mark { grade: award.grade, recovered }
  })
}

fn yield_of(outcome: Outcome) -> Yield {
  recoverable = positions_where(
    outcome.fates.size,
    position => outcome.fates[position] is :recovered(stream) | :not_collected(stream)
      and not outcome.contaminations.any(found => found.stream == stream),
  )
  Yield { recoverable, spoils_a_stream: not outcome.contaminations.is_empty() }
}
