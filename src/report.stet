// Words an assessment for a person to read.
import printf
import unicode
import ./blame { Responsibility }
import ./country { Country }
import ./grading { Grade }
import ./input { Grams, Percent }
import ./planning { Plan }
import ./recovery { Contamination, Fate }
import ./recyclability { Assessment, DistrictResult }
import ./redesign { Change }
import ./rules { Rules }
import ./substitution { GradeChange }

// `rules` are those that the assessment was made by.
pub fn text(rules: Rules, assessment: Assessment) -> Text {
  var lines: List<Text> = ["{assessment.package}: {weight(assessment.grams)}"]
  if assessment.country is some(country) {
    lines.push("")
    lines.append(country_lines(country, assessment.districts.size))
  }

  for district in assessment.districts {
    lines.push("")
    lines.append(district_lines(assessment, district))
  }

  lines.push("")
  lines.append(substitution_lines(assessment))
  if assessment.plan is some(plan) {
    lines.push("")
    lines.append(plan_lines(rules, plan))
  }

  // Names come from other people's files, and mustn't be able to forge a line or drive a terminal.
  lines.map(line => printf.replace_control_chars(line) + "\n").join("")
}

fn country_lines(country: Country, district_count: Size) -> List<Text> {
  averages =
    "{weight(country.recovered_grams)} recovered, {weight(country.discarded_grams)} discarded"
  grades = country.grades.map(
    tally => "Grade {tally.grade}: {tally.districts} of {district_count} districts, population {tally.population}"
  )
  ["Whole country, population {country.population}: on average {averages}"] + indented(grades)
}

fn district_lines(assessment: Assessment, result: DistrictResult) -> List<Text> {
  recovered =
    "{weight(result.recovered_grams)} recovered ({share(result.recovered_grams, assessment.grams)})"
  var lines: List<Text> = [
    "{result.district}: grade {result.grade}, {recovered}, {weight(result.discarded_grams)} discarded",
  ]

  if result.held_down is some(held) {
    lines.push("  Held down from {held.from}, for spoiling a stream, by {held.by.join(", ")}")
  }

  rows: List<List<Text>> =
    result.parts.map(part => [part.name, part.material, weight(part.grams), fate_text(part.fate)])
  lines.append(
    indented(unicode.format_table(rows, [:left, :left, :right]).lines().map(line => Text(line)))
  )
  lines.append(section("Contamination", result.contaminations.map(contamination_text)))
  lines.append(section("Responsible", result.responsible.map(responsibility_text)))
  lines
}

fn fate_text(fate: Fate) -> Text {
  match fate {
    :recovered(stream) => "recovered in {stream}"
    :left_behind => "lost: no service takes it"
    :dissolved(stage) => "lost: dissolves at {stage}"
    :rejected(stage) => "lost: discarded at {stage}"
    :wrong_stream(stream) => "lost: ends up in {stream}, which doesn't recover it"
    :not_collected(stream) => "lost: reaches {stream}, but isn't collected in this district"
    :spoiled(stream) => "lost: {stream} is spoiled"
  }
}

fn contamination_text(found: Contamination) -> Text {
  limit = if found.limit_percent == 0 {
    "none"
  } else {
    "up to {found.limit_percent.text().without_trailing_zeros()}%"
  }

  "{found.stream} gets {weight(found.grams)} of {found.material} in {weight(found.stream_grams)}, and tolerates {limit}"
}

fn responsibility_text(found: Responsibility) -> Text {
  fault = match found.fault {
    :contaminates(stream) => "contaminates {stream}"
    :holds_contaminant(stream) => "keeps a contaminant attached in {stream}"
    :diverts(stage) => "sends its piece the wrong way at {stage}"
    :unrecovered => "isn't recovered"
  }

  victims = if found.lost_parts == [found.part] { "" } else { " ({found.lost_parts.join(", ")})" }
  "{found.part} {fault}, losing {weight(found.lost_grams)}{victims}"
}

fn substitution_lines(assessment: Assessment) -> List<Text> {
  if assessment.substitutions.is_empty() { return ["No single substitution raises a grade."] }
  var lines: List<Text> = ["Single substitutions that raise a grade:"]
  for found in assessment.substitutions {
    effects = found.raises.map(moved => "raises {grade_change_text(moved, assessment.grams)}")
      + found.lowers.map(moved => "but lowers {grade_change_text(moved, assessment.grams)}")
    lines.append(section(change_text(found.change), effects))
  }

  lines
}

fn plan_lines(rules: Rules, plan: Plan) -> List<Text> {
  total = plan.districts.size
  aim = grade_named(rules, plan.aim)
  before = plan.districts.count(moved => grade_named(rules, moved.from).is_at_least(aim))
  after = total - plan.short.size
  rises = plan.districts.filter(moved => moved.to != moved.from)

  var lines: List<Text> = ["Plan to reach {plan.aim}:"]
  if not plan.changes.is_empty() {
    lines.append(
      section("Changes, for a package of {weight(plan.grams)}", plan.changes.map(change_text))
    )
  } else if plan.short.is_empty() {
    lines.push("  No changes: every district already reaches the aim.")
  } else {
    lines.push(
      "  No changes: no plan within the limit brings another district to the aim without lowering a grade."
    )
  }

  lines.push(
    "  Districts at {plan.aim} or better: {before} of {total} before, {after} of {total} after"
  )
  lines.append(section("Raises", rises.map(moved => grade_change_text(moved, plan.grams))))
  lines.append(section("Still short", plan.short))
  lines
}

fn grade_named(rules: Rules, name: Str) -> Grade {
  grading.find(rules.tables.grades, name) else panic("the plan was made by these rules")
}

fn change_text(change: Change) -> Text {
  match change {
    :material(swap) => "Use {swap.material} for {swap.part}, instead of {swap.instead_of}"
    :method(swap) =>
      "Attach {swap.part} to {swap.to} by {swap.method}, instead of {swap.instead_of}"
    :leave_out(omission) => "Leave out {omission.part}"
  }
}

fn grade_change_text(moved: GradeChange, total: Grams) -> Text {
  "{moved.district} from {moved.from} to {moved.to} ({share(moved.recovered_grams, total)})"
}

fn section(title: Str, items: [Text]) -> List<Text> {
  if items.is_empty() { return [] }
  indented(["{title}:"] + indented(items))
}

fn indented(lines: [Text]) -> List<Text> { lines.map(line => "  {line}") }

fn weight(grams: Grams) -> Text { "{grams.text().without_trailing_zeros()} g" }

// This rounds down, so that it never shows a threshold that the package has missed.
fn share(part: Grams, whole: Grams) -> Text {
  hundredths = part.units.mul_div(10_000, whole.units, :down) else panic("a share is at most 100%")
  "{Percent.units(hundredths)}%"
}
