// The changes that can be made to a design. Substitutions and plans both take theirs from `offers`,
// and make them by `apply`.
//
// A new kind of change needs a case in `Change`, and a place in both of those. The compiler then
// points to each `match` that has to know about it.
import ./design { Attachment, Design, Package, Part }
import ./input { Invalid }
import ./journey
import ./positions { positions_where }
import ./promises
import ./rules { Rules }

pub type Change = material(MaterialChange) | method(MethodChange) | leave_out(Omission)

// The new part keeps the old one's weight and shape.
pub data MaterialChange { part: Text, instead_of: Text, material: Text }
pub data MethodChange { part: Text, to: Text, instead_of: Text, method: Text }
pub data Omission { part: Text }

// A substitution swaps one thing for another. Only a plan may make any other change.
pub fn Change.is_substitution(self) -> Bool {
  match self {
    :material(_) | :method(_) => true
    :leave_out(_) => false
  }
}

// Two listings are of the same attachment if they join the same parts by the same method, whichever
// part they name first.
fn MethodChange.is_for(self, part: Str, to: Str, method: Str) -> Bool {
  @instead_of == method and ((@part == part and @to == to) or (@part == to and @to == part))
}

// Every change on offer for a design that has been checked. They go by part and then by attachment,
// which is the order that settles ties.
pub fn offers(rules: Rules, design: Design) -> List<Change> {
  proved require input.are_distinct(design.parts.map(part => Text(part.name)))
  claim every change in result {
    promises.is_permitted(design.parts, change) and is_about(design, change)
  }

  var found = List<Change>()
  for part in design.parts {
    if not part.fixed {
      for material in alternatives(rules.tables.roles[part.role], part.material) {
        found.push(:material(MaterialChange {
          part: part.name,
          instead_of: part.material,
          material,
        }))
      }
    }

    if part.optional { found.push(:leave_out(Omission { part: part.name })) }
  }

  for position, joint in design.attachments {
    for method in alternatives(rules.tables.methods[joint.method], joint.method) {
      swap = MethodChange { part: joint.part, to: joint.to, instead_of: joint.method, method }
      is_listed_earlier = design.attachments[..position].any(
        earlier => swap.is_for(earlier.part, earlier.to, earlier.method)
      )
      if not is_listed_earlier { found.push(:method(swap)) }
    }
  }

  found
}

// The design has the part or the attachment that the change names, just as the change describes it.
pub spec fn is_about(design: Design, change: Change) -> Bool {
  match change {
    :material(swap) => any part in design.parts {
      part.name == swap.part and part.material == swap.instead_of
    }
    :method(swap) => any joint in design.attachments {
      joint.part == swap.part and joint.to == swap.to and joint.method == swap.instead_of
    }
    :leave_out(gone) => any part in design.parts { part.name == gone.part }
  }
}

fn alternatives(offered: [Text], current: Str) -> List<Text> {
  Set.of(offered).keys().filter(other => other != current)
}

// Whether two of the offers would change the same part or attachment.
pub fn clash(a: Change, b: Change) -> Bool {
  match (a, b) {
    (:method(x), :method(y)) => x.is_for(y.part, y.to, y.instead_of)
    (:method(swap), :leave_out(gone)) | (:leave_out(gone), :method(swap)) =>
      gone.part == swap.part or gone.part == swap.to
    (:material(x), :material(y)) => x.part == y.part
    (:material(swap), :leave_out(gone)) | (:leave_out(gone), :material(swap)) =>
      gone.part == swap.part
    (:leave_out(x), :leave_out(y)) => x.part == y.part
    (:material(_), :method(_)) | (:method(_), :material(_)) => false
  }
}

// The changes are made all at once. If they were made in turn, one attachment's new method could be
// taken for another's old one, and changed again.
pub fn apply(design: Design, changes: [Change]) -> Design {
  claim if input.are_distinct(design.parts.map(part => Text(part.name)))
      and every change in changes { promises.is_permitted(design.parts, change) } {
    promises.spares_parts(design, result)
  }

  claim if input.are_distinct(design.parts.map(part => Text(part.name)))
      and changes is [change]
      and change.is_substitution()
      and is_about(design, change) {
    promises.is_redesign(design, change, result)
  }

  changed = Design {
    name: design.name,
    parts: design.parts.filter_map(part => part_after(changes, part)),
    attachments: design.attachments.filter_map(joint => attachment_after(changes, joint)),
  }

  prove if changes is [change] and change.is_substitution() {
    changed.parts
      == design.parts.map(part => if change is :material(swap) and swap.part == part.name {
        Part { ..part, material: swap.material }
      } else {
        part
      })
  }

  prove if changes is [change] and change.is_substitution() {
    changed.attachments
      == design.attachments.map(joint => attachment_after(changes, joint) else joint)
  }

  changed
}

// The changed package, or none if what's left can't be made. `package` is the design's own.
pub fn remake(rules: Rules, design: Design, package: Package, changes: [Change]) -> Package? {
  // This refuses a design with no parts, or with one that covers a part that's gone.
  changed = Package.new(rules, apply(design, changes)) catch Invalid(_) { return none }

  // Changes join nothing, so what's left has come apart just if it's in more pieces than it was.
  before = journey.group(package.parts.size, package.links)
  after = journey.group(changed.parts.size, changed.links)
  left = positions_where(before.size, position => keeps(changes, package.parts[position].name))
  if Set.of(after).size > Set.of(left.map(position => before[position])).size { return none }
  changed
}

fn keeps(changes: [Change], part: Str) -> Bool {
  not changes.any(change => change is :leave_out(gone) and gone.part == part)
}

// Returns none if the part is left out.
fn part_after(changes: [Change], part: Part) -> Part? {
  if not keeps(changes, part.name) { return none }
  for change in changes {
    if change is :material(swap) and swap.part == part.name {
      return Part { ..part, material: swap.material }
    }
  }

  part
}

// Returns none if either of its parts is left out.
fn attachment_after(changes: [Change], joint: Attachment) -> Attachment? {
  if not (keeps(changes, joint.part) and keeps(changes, joint.to)) { return none }
  for change in changes {
    if change is :method(swap) and swap.is_for(joint.part, joint.to, joint.method) {
      return Attachment { ..joint, method: swap.method }
    }
  }

  joint
}
