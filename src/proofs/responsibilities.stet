// Carries what's proved of each part's culprits over to the names that a result has.
part of blame

// The responsibilities say what `culprits` does, and nothing else.
spec fn names_just(
  parts: [Part],
  culprits: [List<Culprit>],
  responsible: [Responsibility],
) -> Bool {
  culprits.size == parts.size
    and (every lost, list in culprits {
      every culprit in list {
        culprit.part < parts.size
          and promises.is_blamed(
            responsible,
            parts[culprit.part].name,
            culprit.fault,
            parts[lost].name,
          )
      }
    })
    and every found in responsible {
      any suspect, part in parts {
        part.name == found.part and every name in found.lost_parts {
          any lost, list in culprits {
            parts[lost].name == name and list.has(Culprit { part: suspect, fault: found.fault })
          }
        }
      }
    }
}

proof fn culprits_are_named(
  rules: Rules,
  parts: [Part],
  fates: [Fate],
  culprits: [List<Culprit>],
  responsible: [Responsibility],
) {
  require fates.size == parts.size, input.are_distinct(parts.map(part => Text(part.name)))
  require names_just(parts, culprits, responsible)
  require every lost, list in culprits { explains(rules, parts, fates, lost, list) }
  claim promises.accounts_for_each_loss(parts, fates, responsible)
  claim promises.blames_contaminants(rules, parts, fates, responsible)
}
