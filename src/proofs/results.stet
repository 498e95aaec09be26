// Carries what's proved of positions and links over to the names that a result has.
part of recyclability

spec fn shows(stages: [Stage], part: Part, trip: Journey, found: PartResult) -> Bool {
  found.name == part.name
    and found.material == part.material
    and found.grams == part.grams
    and found.service == trip.service
    and found.stages.size == trip.stages.size
    and every step, index in trip.stages {
      index < stages.size and found.stages[step] == stages[index].name
    }
}

proof fn judged_streams_are_clean(
  rules: Rules,
  district: District,
  design: Design,
  found: DistrictResult,
) {
  require promises.is_judged(
    rules,
    district,
    design.parts,
    promises.fates_in(found),
    found.contaminations,
  )
  require promises.lists_every_part(design, found)
  claim promises.recovers_nothing_spoiled(rules, design, found)
}
