import ./samples { omit, refit, recast }

fn can_do_without(design: Design, names: [Str]) -> Bool {
  changes = names.map(name => omit(name))
  remake(samples.example_rules(), design, samples.checked(design), changes) is not none
}

test "changes are offered by part, with leaving out last, and then by attachment" {
  design = samples.marked(samples.sleeved_bottle(), fixed: ["cap"], optional: ["cap", "sleeve"])
  expect offers(samples.example_rules(), design) == [
    recast("bottle", "PET", "HDPE"),
    omit("cap"),
    recast("sleeve", "PVC", "PP"),
    recast("sleeve", "PVC", "paper"),
    omit("sleeve"),
    refit("shrink fit", "perforated shrink fit"),
  ]
}

test "a part or an attachment can't be changed twice" {
  perforate = refit("shrink fit", "perforated shrink fit")
  expect clash(
    recast("sleeve", "PVC", "PP"),
    each(recast("sleeve", "PVC", "paper"), omit("sleeve")),
  )
  expect clash(each(refit("shrink fit", "bond"), omit("sleeve"), omit("bottle")), perforate)
  expect not clash(
    each(recast("sleeve", "PVC", "PP"), refit("bond", "clip"), omit("cap")),
    perforate,
  )
  expect not clash(omit("label"), omit("glue"))
}

test "a part goes with its attachments, and the rest keep their values and order" {
  bottle = samples.bottle()
  expect apply(bottle, [recast("cap", "PP", "HDPE"), omit("label")]) == Design {
    name: bottle.name,
    parts: [bottle.parts[0], Part { ..bottle.parts[1], material: "HDPE" }, bottle.parts[3]],
    attachments: [bottle.attachments[0], bottle.attachments[2]],
  }
}

test "every listing of an attachment changes, and just once" {
  var design = samples.sleeved_bottle()
  design.attachments.push(Attachment { part: "bottle", to: "sleeve", method: "shrink fit" })
  design.attachments.push(Attachment { part: "sleeve", to: "bottle", method: "bond" })
  changed = apply(design, [refit("shrink fit", "bond"), refit("bond", "clip")])
  expect changed.attachments.map(joint => joint.method) == ["screw thread", "bond", "bond", "clip"]
}

test "a label and its glue can go together, but the glue can't go alone" {
  var design = samples.bottle()
  if each(false, true) { design.parts[2].covers = none }
  expect can_do_without(design, ["label", "glue"]) and can_do_without(design, ["label"])
  expect not can_do_without(design, ["glue"])

  // It's no excuse that a loose part goes too, and so there are as many pieces as before.
  design.parts.push(samples.part("carton", "paper", 9))
  expect can_do_without(design, ["carton"]) and not can_do_without(design, ["glue", "carton"])

  design.attachments.push(Attachment { part: "label", to: "cap", method: "bond" })
  expect can_do_without(design, ["glue"])
}

test "some part has to remain, and none may cover one that's gone" {
  design = samples.sleeved_bottle()
  expect can_do_without(design, ["bottle", "sleeve"])
  expect not can_do_without(design, ["bottle", "cap"])
  expect not can_do_without(design, ["bottle", "cap", "sleeve"])
}
