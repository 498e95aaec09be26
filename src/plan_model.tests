// A slow, plain version of planning. It lists every plan, grades each with the model, and sorts
// them. It shares only types with the real code.
import ./design { Attachment, Design, Part }
import ./model { rank }
import ./planning { Aim, Plan }
import ./redesign { Change, MaterialChange, MethodChange, Omission }
import ./rules { Tables }

// A plan that's being drawn up. Its design still has all that the given one does, in the same
// positions. Each change has a place: that of its part or attachment, and then of the offer.
data Draft { design: Design, gone: List<Text>, changes: List<Change>, places: List<(Int, Int)> }

pub fn expected(tables: Tables, design: Design, aim: Aim) -> Plan {
  before = model.grades(tables, design)
  allowed = drafts(tables, design, aim.max_changes)
    .filter(draft => holds_together(design, draft))
    .map(draft => (graded(tables, before, aim, draft), draft.places))
    .filter(
      ((plan, _)) => plan.districts.all(moved => rank(tables, moved.to) <= rank(tables, moved.from))
    )
  allowed.sorted_by(
    ((plan, places)) => (
      plan.short.size,
      plan.changes.size,
      plan.districts.sum(moved => plan.grams - moved.recovered_grams),
      places,
    )
  )[0].0
}

// Each part and each attachment is either left alone, or changed in one way.
fn drafts(tables: Tables, design: Design, max_changes: Int) -> List<Draft> {
  var found: List<Draft> = [Draft { design, gone: [], changes: [], places: [] }]
  for index, part in design.parts {
    for draft in found.filter(draft => draft.changes.size < max_changes) {
      offered = tables.roles[part.role]
      for choice, material in offered {
        if part.fixed or material == part.material { continue }
        swap = MaterialChange { part: part.name, instead_of: part.material, material }
        var next = draft.adding(:material(swap), (index, choice))
        next.design.parts[index].material = material
        found.push(next)
      }

      if part.optional {
        var next = draft.adding(:leave_out(Omission { part: part.name }), (index, offered.size))
        next.gone.push(part.name)
        found.push(next)
      }
    }
  }

  for index, joint in design.attachments {
    listings = [joint, Attachment { ..joint, part: joint.to, to: joint.part }]
    if design.attachments[..index].any(earlier => listings.has(earlier)) { continue }
    for draft in found.filter(draft => draft.changes.size < max_changes) {
      for choice, method in tables.methods[joint.method] {
        if method == joint.method { continue }
        swap = MethodChange { part: joint.part, to: joint.to, instead_of: joint.method, method }
        var next = draft.adding(:method(swap), (design.parts.size + index, choice))
        for position, other in design.attachments {
          if listings.has(other) { next.design.attachments[position].method = method }
        }

        found.push(next)
      }
    }
  }

  found
}

fn Draft.adding(self, change: Change, place: (Int, Int)) -> Draft {
  Draft { ..self, changes: @changes + [change], places: @places + [place] }
}

fn Draft.finished(self) -> Design {
  var design = copy @design
  design.parts.retain(part => not @gone.has(part.name))
  design.attachments.retain(joint => not @gone.has(joint.part) and not @gone.has(joint.to))
  design
}

fn holds_together(design: Design, draft: Draft) -> Bool {
  if draft.gone.is_empty() { return true }
  left = draft.finished()
  stays_joined = left.parts.all(
    a => left.parts.all(
      b => model.are_joined(left, a.name, b.name) or not model.are_joined(design, a.name, b.name)
    )
  )
  not left.parts.is_empty()
    and stays_joined
    and not left.parts.any(part => part.covers is some(under) and draft.gone.has(under))
}

fn graded(tables: Tables, before: [Text], aim: Aim, draft: Draft) -> Plan {
  changed = draft.finished()
  districts = model.moves(tables, before, changed)
  Plan {
    aim: aim.grade,
    grams: changed.parts.sum(part => part.grams),
    changes: draft.changes,
    districts,
    short: districts
      .filter(moved => rank(tables, moved.to) > rank(tables, aim.grade))
      .map(moved => moved.district),
    design: changed,
  }
}
