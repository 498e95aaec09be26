// Carries what's proved of positions and links over to the names that a result has.
part of recyclability

spec fn shows(stages: [Stage], part: Part, trip: Journey, found: PartResult) -> Bool {
  found.name == part.name
    and found.material == part.material
    and found.grams == part.grams
    and found.service == trip.service
    and found.stages.size == trip.stages.size
    and every step, index in trip.stages {
      index < stages.size and found.stages[step] == stages[index].name
    }
}

proof fn routes_are_journeys(
  stages: [Stage],
  package: Package,
  journeys: [Journey],
  parts: [PartResult],
  link: Link,
) {
  require parts.size == journeys.size == package.parts.size,
    link.from < parts.size,
    link.to < parts.size
  require shows(stages, package.parts[link.from], journeys[link.from], parts[link.from])
  require shows(stages, package.parts[link.to], journeys[link.to], parts[link.to])
  require journey.travel_together(stages, package, link, journeys)
  require if journeys[link.from] == journeys[link.to] {
    parts[link.from].fate.is_in_same_place(parts[link.to].fate)
  }

  claim promises.travel_together(stages, link.method, parts[link.from], parts[link.to])

  spec a = journeys[link.from]
  spec b = journeys[link.to]
  prove if a == b { parts[link.from].stages == parts[link.to].stages }
  prove every step in 0..min(a.stages.size, b.stages.size) {
    if a.stages[..step + 1] == b.stages[..step + 1] {
      parts[link.from].stages[..step + 1] == parts[link.to].stages[..step + 1]
    }
  }
}

// No two parts have the same name, so what holds of each link holds of each attachment.
proof fn links_are_attachments(
  rules: Rules,
  design: Design,
  package: Package,
  found: DistrictResult,
) {
  require package.is_of(design), promises.lists_every_part(design, found)
  require every link in package.links {
    promises.travel_together(
      rules.tables.stages,
      link.method,
      found.parts[link.from],
      found.parts[link.to],
    )
  }

  claim promises.keeps_parts_together(rules, design, found)

  prove every position, link in package.links {
    every index, part in found.parts {
      (part.name == design.attachments[position].part) == (index == link.from)
        and (part.name == design.attachments[position].to) == (index == link.to)
    }
  }
}

proof fn judged_streams_are_clean(
  rules: Rules,
  district: District,
  design: Design,
  found: DistrictResult,
) {
  require promises.is_judged(
    rules,
    district,
    design.parts,
    promises.fates_in(found),
    found.contaminations,
  )
  require promises.lists_every_part(design, found)
  claim promises.recovers_nothing_spoiled(rules, design, found)
}

// The responsibilities say what `culprits` does, and nothing else.
spec fn names_just(
  parts: [Part],
  culprits: [List<Culprit>],
  responsible: [Responsibility],
) -> Bool {
  culprits.size == parts.size
    and (every lost, list in culprits {
      every culprit in list {
        culprit.part < parts.size
          and promises.is_blamed(
            responsible,
            parts[culprit.part].name,
            culprit.fault,
            parts[lost].name,
          )
      }
    })
    and every found in responsible {
      any suspect, part in parts {
        part.name == found.part and every name in found.lost_parts {
          any lost, list in culprits {
            parts[lost].name == name and list.has(Culprit { part: suspect, fault: found.fault })
          }
        }
      }
    }
}

proof fn culprits_are_named(
  rules: Rules,
  parts: [Part],
  fates: [Fate],
  culprits: [List<Culprit>],
  responsible: [Responsibility],
) {
  require fates.size == parts.size, input.are_distinct(parts.map(part => Text(part.name)))
  require names_just(parts, culprits, responsible)
  require every lost, list in culprits { blame.explains(rules, parts, fates, lost, list) }
  claim promises.accounts_for_each_loss(parts, fates, responsible)
  claim promises.blames_contaminants(rules, parts, fates, responsible)
}
