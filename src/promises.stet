// The rules that `assess` is proved to keep, and then the terms that those use. They're stated of
// just what it's given and what it returns, so this file imports types, and none of the steps
// between.
//
// Two more rules compare two assessments. They're `substitution_gives_its_grades` and
// `plan_gives_its_grades`, which follow `assess` in recyclability.stet.
import ./blame { Fault, Responsibility }
import ./country { Country, GradeTally }
import ./design { Attachment, Design, Part }
import ./grading { Grade }
import ./input { Grams }
import ./planning { Aim, Plan }
import ./recovery { Contamination, Fate }
import ./recyclability { Assessment, DistrictResult, PartResult }
import ./redesign { Change, MethodChange }
import ./rules { District, Rules, Stage, Stream }
import ./substitution { GradeChange, Substitution }

// There's a result for each district, and it has each part, both in the order that they were given.
pub spec fn leaves_nothing_out(rules: Rules, design: Design, assessment: Assessment) -> Bool {
  assessment.districts.size == rules.tables.districts.size
    and every index, found in assessment.districts {
      found.district == rules.tables.districts[index].name and lists_every_part(design, found)
    }
}

// SPEC.md: recovered and discarded weights add up exactly to the package's weight. The recovered
// weight is that of the parts that are marked as recovered.
pub spec fn weights_add_up(design: Design, assessment: Assessment) -> Bool {
  parts = design.parts
  assessment.grams == parts.sum(part => part.grams) and every found in assessment.districts {
    found.recovered_grams + found.discarded_grams == assessment.grams
      and found.parts.size == parts.size
      and found.recovered_grams
        == range_list(0, parts.size)
          .sum(position => if found.parts[position].fate is :recovered(_) {
            Grams(parts[position].grams)
          } else {
            0
          })
  }
}

// SPEC.md: parts travel together until a stage breaks their attachment.
pub spec fn parts_travel_together(rules: Rules, design: Design, assessment: Assessment) -> Bool {
  every found in assessment.districts { keeps_parts_together(rules, design, found) }
}

// SPEC.md: a material never counts as recovered in a district that doesn't collect it.
pub spec fn recovers_only_what_is_collected(rules: Rules, assessment: Assessment) -> Bool {
  assessment.districts.size == rules.tables.districts.size
    and every index, found in assessment.districts {
      every part in found.parts {
        if part.fate is :recovered(_) { is_collected(rules.tables.districts[index], part.material) }
      }
    }
}

// Each stream is judged by its limits, and nothing is recovered from one that the package spoils.
pub spec fn judges_each_stream(rules: Rules, design: Design, assessment: Assessment) -> Bool {
  assessment.districts.size == rules.tables.districts.size
    and every index, district in rules.tables.districts {
      found = assessment.districts[index]
      is_judged(rules, district, design.parts, fates_in(found), found.contaminations)
        and recovers_nothing_spoiled(rules, design, found)
    }
}

// Every loss names a part that's responsible, and only a contaminant is said to contaminate.
pub spec fn blames_each_loss(rules: Rules, design: Design, assessment: Assessment) -> Bool {
  every found in assessment.districts {
    accounts_for_each_loss(design.parts, fates_in(found), found.responsible)
      and blames_contaminants(rules, design.parts, fates_in(found), found.responsible)
  }
}

// A grade is the one that the recovered weight earns, unless it's held down for spoiling a stream.
pub spec fn grades_fairly(rules: Rules, design: Design, assessment: Assessment) -> Bool {
  every found in assessment.districts {
    earns_its_grade(rules.tables.grades, assessment.grams, found)
      and is_marked_down_fairly(rules, design.parts, assessment.grams, found)
      and explains_holding_down(rules, design.parts, found)
  }
}

// There's a summary just when the districts have populations. It counts each of them and its people
// once, and its averages add up exactly to the package's weight.
pub spec fn sums_up_the_country(rules: Rules, assessment: Assessment) -> Bool {
  (every district in rules.tables.districts {
    (assessment.country is none) == (district.population is none)
  })
    and if assessment.country is some(summary) {
      summary.recovered_grams + summary.discarded_grams == assessment.grams
        and averages_weights(rules, assessment.districts, summary)
        and tallies_grades(rules, assessment.districts, summary.grades)
        and counts_everyone_once(rules, summary)
    }
}

// Nothing changes a fixed part's material. Only a plan leaves a part out, and only an optional one.
pub spec fn advises_only_what_is_permitted(design: Design, assessment: Assessment) -> Bool {
  (every found in assessment.substitutions {
    found.change is not :leave_out(_) and is_permitted(design.parts, found.change)
  }) and if assessment.plan is some(plan) { respects_parts(design, plan) }
}

// There's a plan just when there's an aim, and it's for that aim.
pub spec fn plans_for_the_aim(aim: Aim?, assessment: Assessment) -> Bool {
  (assessment.plan is none) == (aim is none)
    and if assessment.plan is some(plan) { aim?.grade == plan.aim }
}

// The rest of this file defines the terms.

pub spec fn lists_every_part(design: Design, found: DistrictResult) -> Bool {
  found.parts.size == design.parts.size and every position, part in design.parts {
    found.parts[position].name == part.name
      and found.parts[position].material == part.material
      and found.parts[position].grams == part.grams
  }
}

pub spec fn keeps_parts_together(rules: Rules, design: Design, found: DistrictResult) -> Bool {
  opaque
  every attachment in design.attachments {
    every a in found.parts {
      every b in found.parts {
        if a.name == attachment.part and b.name == attachment.to {
          travel_together(rules.tables.stages, attachment.method, a, b)
        }
      }
    }
  }
}

// Two attached parts take the same service, and the same stages up to and including one that breaks
// their attachment. Failing that, they end in the same place.
pub spec fn travel_together(stages: [Stage], method: Text, a: PartResult, b: PartResult) -> Bool {
  a.service == b.service
    and ((a.stages == b.stages and is_same_place(a.fate, b.fate)) or any step, name in a.stages {
      step < b.stages.size
        and a.stages[..step + 1] == b.stages[..step + 1]
        and any stage in stages { stage.name == name and can_part(stage, method, a, b) }
    })
}

pub spec fn is_same_place(a: Fate, b: Fate) -> Bool {
  a == b or (stream_of(a) is not none and stream_of(a) == stream_of(b))
}

// The stream that a part ended in, whether or not it was recovered there.
pub spec fn stream_of(fate: Fate) -> Text? {
  match fate {
    :recovered(name) | :wrong_stream(name) | :not_collected(name) | :spoiled(name) => name
    :left_behind | :dissolved(_) | :rejected(_) => none
  }
}

spec fn can_part(stage: Stage, method: Text, a: PartResult, b: PartResult) -> Bool {
  stage.breaks.has(method) or stage.dissolves.has(a.material) or stage.dissolves.has(b.material)
}

// A part is only recovered from a stream that wants it, and that can take all that came with it.
pub spec fn recovers_nothing_spoiled(rules: Rules, design: Design, found: DistrictResult) -> Bool {
  opaque
  every part in found.parts {
    if part.fate is :recovered(name) {
      rules.tables.streams.get(name) is some(stream)
        and stream.recovers.has(part.material)
        and is_clean(stream, load_in(name, design.parts, fates_in(found)))
        and every excess in found.contaminations { excess.stream != name }
    }
  }
}

pub spec fn fates_in(found: DistrictResult) -> [Fate] { found.parts.map(part => part.fate) }

// Each stream is judged by the parts that end in it. The contaminations are just the materials that
// it can't take, and they decide whether a part that it wants is recovered or spoiled.
pub spec fn is_judged(
  rules: Rules,
  district: District,
  parts: [Part],
  fates: [Fate],
  contaminations: [Contamination],
) -> Bool {
  opaque
  streams = rules.tables.streams
  fates.size == parts.size
    and (every found in contaminations {
      streams.get(found.stream) is some(stream)
        and is_excess(stream, load_in(found.stream, parts, fates), found)
    })
    and every position, part in parts {
      if stream_of(fates[position]) is some(name) {
        streams.get(name) is some(stream)
          and (can_take(stream, load_in(name, parts, fates), part.material)
            or is_listed(contaminations, name, part.material))
          and fates[position] == verdict(
            district,
            name,
            stream,
            part.material,
            not is_clean(stream, load_in(name, parts, fates)),
          )
      }
    }
}

pub spec fn verdict(
  district: District,
  name: Text,
  stream: Stream,
  material: Text,
  is_spoiled: Bool,
) -> Fate {
  if not stream.recovers.has(material) { return :wrong_stream(name) }
  if not is_collected(district, material) { return :not_collected(name) }
  if is_spoiled { :spoiled(name) } else { :recovered(name) }
}

// One of the district's services takes the material to a stage or a stream.
pub spec fn is_collected(district: District, material: Text) -> Bool {
  any service in district.services {
    service.collects.has(material) and service.to is :stage(_) | :stream(_)
  }
}

// The parts whose fates are in a stream.
pub spec fn load_in(stream: Text, parts: [Part], fates: [Fate]) -> [Part] {
  range_list(0, min(parts.size, fates.size))
    .filter(position => stream_of(fates[position]) == stream)
    .map(position => parts[position])
}

// Each material in the load is either recovered by the stream, or within its limit.
pub spec fn is_clean(stream: Stream, load: [Part]) -> Bool {
  every part in load { can_take(stream, load, part.material) }
}

pub spec fn can_take(stream: Stream, load: [Part], material: Text) -> Bool {
  grams = load.sum(part => if part.material == material { Grams(part.grams) } else { 0 })
  limit = stream.tolerates.get(material) else 0
  stream.recovers.has(material)
    or grams.units * 100 * 100 <= load.sum(part => part.grams).units * limit.units
}

// The load has too much of the material, and the figures that are given for it are right.
pub spec fn is_excess(stream: Stream, load: [Part], found: Contamination) -> Bool {
  load.any(part => part.material == found.material)
    and not can_take(stream, load, found.material)
    and found.grams
      == load.sum(part => if part.material == found.material { Grams(part.grams) } else { 0 })
    and found.stream_grams == load.sum(part => part.grams)
    and found.limit_percent == (stream.tolerates.get(found.material) else 0)
}

pub spec fn is_listed(contaminations: [Contamination], stream: Text, material: Text) -> Bool {
  any found in contaminations { found.stream == stream and found.material == material }
}

// Just the parts that are lost have someone responsible, who is one of the package's parts.
pub spec fn accounts_for_each_loss(
  parts: [Part],
  fates: [Fate],
  responsible: [Responsibility],
) -> Bool {
  opaque
  fates.size == parts.size
    and (every found in responsible {
      any part in parts { part.name == found.part }
    })
    and every position, part in parts {
      (fates[position] is not :recovered(_))
        == any found in responsible { found.lost_parts.has(part.name) }
    }
}

// A part that's spoiled is blamed on every contaminant in its stream. No other part is said to
// contaminate anything.
pub spec fn blames_contaminants(
  rules: Rules,
  parts: [Part],
  fates: [Fate],
  responsible: [Responsibility],
) -> Bool {
  opaque
  fates.size == parts.size and every lost in 0..parts.size {
    every suspect in 0..parts.size {
      every stream: Text {
        is_blamed(responsible, parts[suspect].name, :contaminates(stream), parts[lost].name)
          == (fates[lost] == :spoiled(stream)
            and is_contaminant(rules, parts, fates, suspect, stream))
      }
    }
  }
}

pub spec fn is_blamed(
  responsible: [Responsibility],
  culprit: Text,
  fault: Fault,
  lost: Text,
) -> Bool {
  any found in responsible {
    found.part == culprit and found.fault == fault and found.lost_parts.has(lost)
  }
}

// The part ends in the stream, which gets more of its material than it can take.
pub spec fn is_contaminant(
  rules: Rules,
  parts: [Part],
  fates: [Fate],
  position: Int,
  name: Text,
) -> Bool {
  0 <= position < min(parts.size, fates.size)
    and stream_of(fates[position]) == name
    and rules.tables.streams.get(name) is some(stream)
    and not can_take(stream, load_in(name, parts, fates), parts[position].material)
}

// The package reaches this grade's threshold, and misses that of each better grade.
pub spec fn is_earned(scale: [Grade], name: Text, recovered: Grams, total: Grams) -> Bool {
  any rank, grade in scale {
    grade.name == name
      and reaches(grade, recovered, total)
      and every better in scale[..rank] { not reaches(better, recovered, total) }
  }
}

spec fn reaches(grade: Grade, recovered: Grams, total: Grams) -> Bool {
  recovered.units * 100 * 100 >= total.units * grade.from_percent.units
}

// The grade is the better of the two by its place on the scale.
pub spec fn is_better(scale: [Grade], grade: Text, other: Text) -> Bool {
  opaque
  any rank in 0..scale.size {
    scale[rank].name == grade and any later in rank + 1..scale.size { scale[later].name == other }
  }
}

// Some stream gets more of a material than it can take.
pub spec fn spoils_a_stream(rules: Rules, parts: [Part], fates: [Fate]) -> Bool {
  opaque
  any name, stream in rules.tables.streams { not is_clean(stream, load_in(name, parts, fates)) }
}

// A package that spoils a stream does no better than the association allows for that. One that
// spoils none gets the grade that its weight earns.
pub spec fn is_marked_down_fairly(
  rules: Rules,
  parts: [Part],
  total: Grams,
  found: DistrictResult,
) -> Bool {
  opaque
  scale = rules.tables.grades
  if spoils_a_stream(rules, parts, fates_in(found)) {
    if rules.tables.best_grade_if_spoiling is some(best) {
      found.grade == best or is_better(scale, best, found.grade)
    }
  } else {
    is_earned(scale, found.grade, found.recovered_grams, total)
  }
}

// The package reaches its grade's threshold. Its weight earns that grade, or else the one that it's
// said to be held down from.
pub spec fn earns_its_grade(scale: [Grade], total: Grams, found: DistrictResult) -> Bool {
  opaque
  recovered = found.recovered_grams
  is_earned(scale, found.held_down?.from else found.grade, recovered, total)
    and any grade in scale {
      grade.name == found.grade and reaches(grade, recovered, total)
    }
}

// A grade is only said to be held down if it's the one that's allowed for spoiling, and the weight
// earned a better one. It's then held down by just the contaminants, in the design's order.
pub spec fn explains_holding_down(rules: Rules, parts: [Part], found: DistrictResult) -> Bool {
  opaque
  fates = fates_in(found)
  if found.held_down is some(held) {
    spoils_a_stream(rules, parts, fates)
      and rules.tables.best_grade_if_spoiling == found.grade
      and is_better(rules.tables.grades, held.from, found.grade)
      and held.by == contaminant_names(rules, parts, fates)
  }
}

pub spec fn contaminant_names(rules: Rules, parts: [Part], fates: [Fate]) -> [Text] {
  range_list(0, min(parts.size, fates.size))
    .filter(
      position => stream_of(fates[position]) is some(name)
        and is_contaminant(rules, parts, fates, position, name)
    )
    .map(position => Text(parts[position].name))
}

// Of the moves in all the districts, a substitution lists just those that go up or down the scale.
pub spec fn lists_moves(scale: [Grade], moves: [GradeChange], found: Substitution) -> Bool {
  found.raises == moves.filter(moved => is_better(scale, moved.to, moved.from))
    and found.lowers == moves.filter(moved => is_better(scale, moved.from, moved.to))
}

pub spec fn moves_between(before: Assessment, after: Assessment) -> [GradeChange] {
  range_list(0, min(before.districts.size, after.districts.size)).map(index => GradeChange {
    district: before.districts[index].district,
    from: before.districts[index].grade,
    to: after.districts[index].grade,
    recovered_grams: after.districts[index].recovered_grams,
  })
}

// The member has made this substitution for one part or attachment, and no other.
pub spec fn is_redesign(design: Design, change: Change, redesign: Design) -> Bool {
  match change {
    :material(swap) => redesign.attachments == design.attachments
      and any position, part in design.parts {
        part.name == swap.part
          and redesign.parts
            == design.parts.with_item_at(position, Part { ..part, material: swap.material })
      }
    :method(swap) => redesign.parts == design.parts
      and redesign.attachments.size == design.attachments.size
      and every position, attachment in design.attachments {
        redesign.attachments[position]
          == if is_meant(swap, attachment) {
            Attachment { ..attachment, method: swap.method }
          } else {
            attachment
          }
      }
    :leave_out(_) => false
  }
}

// A design may list an attachment more than once, and name either of its parts first.
spec fn is_meant(swap: MethodChange, attachment: Attachment) -> Bool {
  attachment.method == swap.instead_of
    and ((attachment.part == swap.part and attachment.to == swap.to)
      or (attachment.part == swap.to and attachment.to == swap.part))
}

// It doesn't change a fixed part's material, or leave out a part that isn't optional.
pub spec fn is_permitted(parts: [Part], change: Change) -> Bool {
  match change {
    :material(swap) => every part in parts {
      if part.name == swap.part { not part.fixed }
    }
    :leave_out(gone) => every part in parts {
      if part.name == gone.part { part.optional }
    }
    :method(_) => true
  }
}

// Neither the plan's list nor its design does what the member has ruled out.
pub spec fn respects_parts(design: Design, plan: Plan) -> Bool {
  opaque
  spares_parts(design, plan.design)
    and every change in plan.changes { is_permitted(design.parts, change) }
}

// Each part that isn't optional is still there, and each fixed one that's there is just as it was.
pub spec fn spares_parts(design: Design, redesign: Design) -> Bool {
  every part in design.parts {
    (part.optional or any kept in redesign.parts { kept.name == part.name })
      and every kept in redesign.parts {
        if part.fixed and kept.name == part.name { kept == part }
      }
  }
}

// No grade falls, and the districts that are said to be short are just those that end below the
// aim.
pub spec fn sums_up_moves(scale: [Grade], plan: Plan) -> Bool {
  plan.short == short_of(scale, plan.aim, plan.districts)
    and every moved in plan.districts { not is_better(scale, moved.from, moved.to) }
}

pub spec fn short_of(scale: [Grade], aim: Text, moves: [GradeChange]) -> [Text] {
  moves.filter(moved => is_better(scale, aim, moved.to)).map(moved => moved.district)
}

pub spec fn is_kept(scale: [Grade], plan: Plan, before: Assessment, after: Assessment) -> Bool {
  plan.grams == after.grams
    and plan.districts == moves_between(before, after)
    and sums_up_moves(scale, plan)
}

// How many people live in the district at a position.
pub spec fn people_in(rules: Rules, index: Int) -> Int {
  rules.tables.districts.get(index)?.population else 0
}

// Adds up a figure of each district's result, once for every person who lives there.
pub spec fn sum_by_person(
  rules: Rules,
  results: [DistrictResult],
  figure: fn(DistrictResult) -> Int,
) -> Int {
  range_list(0, results.size).sum(index => figure(results[index]) * people_in(rules, index))
}

// Each grade on the scale has just the districts that get it, and their people.
pub spec fn tallies_grades(rules: Rules, results: [DistrictResult], tallies: [GradeTally]) -> Bool {
  opaque
  tallies.size == rules.tables.grades.size and every rank, tally in tallies {
    tally.grade == rules.tables.grades[rank].name
      and tally.districts == results.count(found => found.grade == tally.grade)
      and tally.population
        == sum_by_person(rules, results, found => if found.grade == tally.grade { 1 } else { 0 })
  }
}

// No district and no person is left out, or counted twice.
pub spec fn counts_everyone_once(rules: Rules, country: Country) -> Bool {
  opaque
  districts = rules.tables.districts
  country.population == districts.sum(district => district.population else 0)
    and country.grades.sum(tally => tally.population) == country.population
    and country.grades.sum(tally => tally.districts) == districts.size
}

// Each weight is within half a milligram of its exact average. At just a half, the recovered weight
// is above it and the discarded weight below.
pub spec fn averages_weights(rules: Rules, results: [DistrictResult], country: Country) -> Bool {
  opaque
  people = country.population
  recovered = sum_by_person(rules, results, found => found.recovered_grams.units)
  discarded = sum_by_person(rules, results, found => found.discarded_grams.units)
  -people < 2 * (country.recovered_grams.units * people - recovered) <= people
    and -people <= 2 * (country.discarded_grams.units * people - discarded) < people
}
