// A slow, plain version of the substitutions. It makes each change by hand, and grades it with the
// model. It shares only types with the real code.
import ./design { Attachment, Design }
import ./model { rank }
import ./redesign { Change, MaterialChange, MethodChange }
import ./rules { Tables }
import ./substitution { Substitution }

pub fn expected(tables: Tables, design: Design) -> List<Substitution> {
  before = model.grades(tables, design)
  redesigns(tables, design)
    .map(((change, changed)) => regraded(tables, before, change, changed))
    .filter(tried => not tried.raises.is_empty())
    .sorted_by(
      tried => (
        -tried.raises.size,
        tried.lowers.size,
        -tried.raises.sum(moved => moved.recovered_grams),
      )
    )
}

// Every design that a member could get by making one of the changes on offer.
pub fn redesigns(tables: Tables, design: Design) -> List<(Change, Design)> {
  var found = List<(Change, Design)>()
  for index, part in design.parts {
    if part.fixed { continue }
    for material in tables.roles[part.role] {
      var changed = copy design
      changed.parts[index].material = material
      found.push(
        (
          :material(MaterialChange { part: part.name, instead_of: part.material, material }),
          changed,
        )
      )
    }
  }

  for index, joint in design.attachments {
    listings = [joint, Attachment { ..joint, part: joint.to, to: joint.part }]
    if design.attachments[..index].any(earlier => listings.has(earlier)) { continue }
    for method in tables.methods[joint.method] {
      var changed = copy design
      for edit other in changed.attachments {
        if listings.has(other) { other.method = method }
      }

      found.push(
        (
          :method(MethodChange {
            part: joint.part,
            to: joint.to,
            instead_of: joint.method,
            method,
          }),
          changed,
        )
      )
    }
  }

  found
}

fn regraded(tables: Tables, before: [Text], change: Change, changed: Design) -> Substitution {
  moves = model.moves(tables, before, changed)
  Substitution {
    change,
    raises: moves.filter(moved => rank(tables, moved.to) < rank(tables, moved.from)),
    lowers: moves.filter(moved => rank(tables, moved.to) > rank(tables, moved.from)),
  }
}
