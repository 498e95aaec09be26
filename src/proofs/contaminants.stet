// Ties the contaminations that blame looks at to the limits that they come from.
part of blame

// The part ends in the stream, and the outcome lists its material as a contamination there.
spec fn Inquiry.has_listed_material(self, position: Int, stream: Text) -> Bool {
  0 <= position < min(@package.parts.size, @outcome.trace.journeys.size)
    and @outcome.trace.journeys[position].place == :sent(:stream(stream))
    and promises.is_listed(@outcome.contaminations, stream, @package.parts[position].material)
}

// The outcome's contaminations tell a stream's contaminants, and a spoiled stream has one.
proof fn contaminants_are_listed(inquiry: Inquiry, lost: Size) {
  spec parts = inquiry.package.parts
  spec fates = inquiry.outcome.fates

  require inquiry.outcome.fates_match_journeys(), lost < parts.size
  require promises.is_judged(
    inquiry.rules, inquiry.district, parts, fates, inquiry.outcome.contaminations,
  )

  claim every suspect: Size {
    every stream: Text {
      inquiry.has_listed_material(suspect, stream)
        == promises.is_contaminant(inquiry.rules, parts, fates, suspect, stream)
    }
  }

  claim if fates[lost] is :spoiled(stream) {
    any suspect in 0..parts.size { inquiry.has_listed_material(suspect, stream) }
  }

  if fates[lost] is :spoiled(stream) and inquiry.rules.tables.streams.get(stream) is some(table) {
    unclean_load_has_contaminant(inquiry.rules, parts, fates, stream)
  }
}

proof fn unclean_load_has_contaminant(rules: Rules, parts: [Part], fates: [Fate], name: Text) {
  require rules.tables.streams.get(name) is some(stream)
    and not promises.is_clean(stream, promises.load_in(name, parts, fates))
  claim any suspect in 0..parts.size { promises.is_contaminant(rules, parts, fates, suspect, name) }
}

// The parts that end in a stream for which the outcome lists their material as a contamination.
pub spec fn listed_positions(package: Package, outcome: Outcome) -> [Int] {
  range_list(0, min(package.parts.size, outcome.trace.journeys.size)).filter(
    position => outcome.trace.journeys[position].place is :sent(:stream(name))
      and promises.is_listed(outcome.contaminations, name, package.parts[position].material)
  )
}
