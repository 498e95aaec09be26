import ./model
import ./samples

// Returns the message for the example bottle with one mistake put in it.
fn refusal(from: Str, to: Str) -> Text {
  _ = samples.checked(Design.read(samples.edited(samples.bottle_json, from, to))) catch e {
    return "{e}"
  }

  "accepted"
}

test "a design's parts are weighed and linked" {
  bottle = samples.checked(samples.bottle())
  expect bottle.grams == 31.4
  expect bottle.links.map(link => (link.from, link.to)) == [(1, 0), (2, 3), (3, 0)]
}

test "a name that refers to nothing is refused" {
  expect refusal(`"PP"`, `"PLA"`) == `part "cap": there's no material "PLA"`
  expect refusal(`"role": "cap"`, `"role": "lid"`) == `part "cap": there's no role "lid"`
  expect refusal(`"covers": "bottle"`, `"covers": "jar"`) == `part "label": there's no part "jar"`
  expect refusal(`"to": "glue"`, `"to": "gum"`)
    == `attachment of "label" to "gum": there's no part "gum"`
  expect refusal(`"screw thread"`, `"hinge"`)
    == `attachment of "cap" to "bottle": there's no method "hinge"`
}

test "a package that can't exist is refused" {
  expect refusal(`"name": "cap"`, `"name": "Bottle"`) == `part "Bottle": is listed twice`
  expect refusal(`"to": "glue"`, `"to": "label"`)
    == `attachment of "label" to "label": needs two different parts`
  expect refusal(`"covers": "bottle"`, `"covers": "label"`) == `part "label": can't cover itself`
  expect refusal("2.2", "0") == "parts[1].grams: must be more than 0"
  expect samples.checked(Design { name: "air", parts: [] }) fails Invalid {
    place: "parts",
    problem: "can't be empty",
  }
}

test "a weight is never rounded, and never overflows" {
  expect refusal("2.2", "2.2005") == "parts[1].grams: must have at most 3 digits after the point"
  expect refusal("2.2", "9223372036854775.807") == "parts: weigh too much to add up"
}

test "fixed and optional are true or false, and are only written where they're true" {
  flag = each("fixed", "optional")
  expect refusal("2.2", "2.2, \"{flag}\": \"yes\"") == "parts[1].{flag}: must be true or false"
  expect not json.encode(samples.bottle()).contains(flag)

  marked = Design.read(samples.edited(samples.bottle_json, "2.2", "2.2, \"{flag}\": true"))
  expect (marked.parts[1].fixed, marked.parts[1].optional) == (flag == "fixed", flag == "optional")
  expect Design.read(json.encode(marked)) == marked
}

test "a bottle can't cover the label that covers it" {
  expect refusal(`"surface_cm2": 850`, `"surface_cm2": 850, "covers": "label"`)
    == `part "bottle": can't cover itself, even by way of other parts`
}

const part_names: List<Text> = ["a", "b", "c", "d"]

test "a design is accepted just when its parts could be put on, one after another" {
  var parts = List<Part>()
  for name in part_names {
    covered = each(0..=4)
    parts.push(Part { ..samples.part(name, "PET", 1), covers: part_names.get(covered) })
  }

  // A part can go on once the part that it covers is there.
  var placed = Set<Text>()
  for _ in parts {
    for part in parts {
      if part.covers is some(under) and not placed.has(under) { continue }
      _ = placed.add(part.name)
    }
  }

  design = samples.bonded(parts)
  if placed.size == parts.size {
    expect samples.checked(design).parts == parts
  } else {
    expect samples.checked(design) fails Invalid { .. }
  }
}

test "a design is accepted just when each part is joined, however indirectly, to what it covers" {
  var design = Design { name: "layers", parts: [] }
  for position, name in part_names {
    earlier = part_names[..position]
    design.parts.push(Part {
      ..samples.part(name, "PET", 1),
      covers: earlier.get(each(0..=position)),
    })

    for to in earlier {
      if each(false, true) {
        design.attachments.push(Attachment { part: name, to, method: "bond" })
      }
    }
  }

  if each(false, true) { design.parts.reverse() }
  loose = design.parts.first_where(
    part => part.covers is some(under) and not model.are_joined(design, part.name, under)
  )
  if loose is some(part) and part.covers is some(under) {
    expect samples.checked(design) fails Invalid {
      place: "part \"{part.name}\"",
      problem: "covers part \"{under}\", but isn't joined to it. Attach them, or leave out \"covers\"",
    }
  } else {
    expect samples.checked(design).parts == design.parts
  }
}
