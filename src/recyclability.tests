// Tests of whole assessments, on generated worlds. Those of blame, substitutions, plans and the
// country are with their own modules, and so are the examples.
import ./design { Attachment }
import ./model
import ./worlds

test "every service, route, fate, contamination, weight and grade matches the model's" (seed: u16) {
  for (rules, design) in worlds.batch(seed, worlds.world) {
    assessment = assess(rules, design)
    expect assessment.districts.size == rules.tables.districts.size
    for index, result in assessment.districts {
      expect model.expected(rules.tables, rules.tables.districts[index], design) == model.Expected {
        parts: result.parts,
        contaminations: result.contaminations.sorted_by(
          found => (found.stream[..], found.material[..])
        ),
        recovered: result.recovered_grams,
        grade: result.grade,
        held_down: result.held_down,
      }

      expect result.recovered_grams + result.discarded_grams == design.parts.sum(part => part.grams)
    }
  }
}

test "the order of the parts and attachments changes no fate and no blame" (seed: u16) {
  for (rules, design) in worlds.batch(seed, worlds.world) {
    attachments = design.attachments.reversed()
      .map(joint => Attachment { ..joint, part: joint.to, to: joint.part })
    mirrored = assess(rules, Design { ..design, parts: design.parts.reversed(), attachments })
    for index, result in assess(rules, design).districts {
      other = mirrored.districts[index]
      expect other.parts == result.parts.reversed()
      expect other.responsible.size == result.responsible.size
      for found in other.responsible {
        expect result.responsible.has(Responsibility {
          ..found,
          lost_parts: found.lost_parts.reversed(),
        })
      }
    }
  }
}

test "listing attachments again, either way round, changes nothing" (seed: u16, is_turned: Bool) {
  for (rules, design) in worlds.batch(seed, worlds.world) {
    again = design.attachments.map(joint => if is_turned {
      Attachment { ..joint, part: joint.to, to: joint.part }
    } else {
      joint
    })

    expect assess(rules, Design { ..design, attachments: design.attachments + again })
      == assess(rules, design)
  }
}

// All of an assessment, but for how each lost part came to be lost.
fn apart_from_ways_lost(take assessment: Assessment) -> Assessment {
  for edit result in assessment.districts {
    result.parts.retain(part => part.fate is :recovered(_))
  }

  assessment
}

test "services that only discard change no grade, weight, blame, substitution or plan" (seed: u16) {
  set_time_limit(120s)
  for (rules, design) in worlds.batch(seed, worlds.world) {
    aim = Aim { grade: rules.tables.grades[0].name, max_changes: 1 + Int(seed) % 2 }
    expect apart_from_ways_lost(assess(worlds.with_trucks(rules, u32(seed)), design, aim))
      == apart_from_ways_lost(assess(worlds.without_trucks(rules), design, aim))
  }
}

test "a piece takes the model's service, however many only discard" (seed: u16) {
  for (given, design) in worlds.batch(seed, worlds.world) {
    rules = worlds.with_trucks(given, u32(seed))
    for index, result in assess(rules, design).districts {
      expect result.parts
        == model.expected(rules.tables, rules.tables.districts[index], design).parts
    }
  }
}

test "the generated worlds reach every fate and every fault" {
  var seen = Set<Text>()
  for seed in 0..1000 {
    (rules, design) = worlds.world(u32(seed))
    for result in assess(rules, design).districts {
      seen.extend(result.parts.map(part => Text("{part.fate}".cut('(').0)))
      seen.extend(result.responsible.map(found => Text("{found.fault}".cut('(').0)))
    }
  }

  expect seen.size == 7 + 4
}
