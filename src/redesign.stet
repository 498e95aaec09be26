// The changes that a plan can choose from, and the design that several of them make together.
import ./design { Attachment, Design, Package, Part }
import ./input { Invalid }
import ./journey
import ./positions { positions_where }
import ./promises
import ./rules { Rules }
import ./substitution { Change, MethodChange, Omission }

// Every change on offer, in the order in which a plan lists them.
pub fn offers(rules: Rules, package: Package) -> List<Change> {
  claim every change in result { promises.is_permitted(package.parts, change) }

  var found = List<Change>()
  for part in package.parts {
    for swap in substitution.material_changes(rules, part) { found.push(:material(swap)) }
    if part.optional { found.push(:leave_out(Omission { part: part.name })) }
  }

  for position in 0..package.links.size {
    for swap in substitution.method_changes(rules, package, position) { found.push(:method(swap)) }
  }

  found
}

// Whether two of the offers would change the same part or attachment.
pub fn clash(a: Change, b: Change) -> Bool {
  match (a, b) {
    (:method(x), :method(y)) => x.part == y.part and x.to == y.to and x.instead_of == y.instead_of
    (:method(swap), :leave_out(gone)) | (:leave_out(gone), :method(swap)) =>
      gone.part == swap.part or gone.part == swap.to
    (:material(x), :material(y)) => x.part == y.part
    (:material(swap), :leave_out(gone)) | (:leave_out(gone), :material(swap)) =>
      gone.part == swap.part
    (:leave_out(x), :leave_out(y)) => x.part == y.part
    (:material(_), :method(_)) | (:method(_), :material(_)) => false
  }
}

// The changes are made all at once. If they were made in turn, one attachment's new method could be
// taken for another's old one, and changed again.
pub fn apply(design: Design, changes: [Change]) -> Design {
  claim if input.are_distinct(design.parts.map(part => Text(part.name)))
      and every change in changes { promises.is_permitted(design.parts, change) } {
    promises.spares_parts(design, result)
  }

  Design {
    name: design.name,
    parts: design.parts
      .filter(part => keeps(changes, part.name))
      .map(part => Part { ..part, material: material_after(changes, part) }),
    attachments: design.attachments
      .filter(attachment => keeps(changes, attachment.part) and keeps(changes, attachment.to))
      .map(attachment => Attachment { ..attachment, method: method_after(changes, attachment) }),
  }
}

// The changed package, or none if what's left can't be made. `package` is the design's own.
pub fn remake(rules: Rules, design: Design, package: Package, changes: [Change]) -> Package? {
  // This refuses a design with no parts, or with one that covers a part that's gone.
  changed = Package.new(rules, apply(design, changes)) catch Invalid(_) { return none }

  // Changes join nothing, so what's left has come apart just if it's in more pieces than it was.
  before = journey.group(package.parts.size, package.links)
  after = journey.group(changed.parts.size, changed.links)
  left = positions_where(before.size, position => keeps(changes, package.parts[position].name))
  if Set.of(after).size > Set.of(left.map(position => before[position])).size { return none }
  changed
}

fn keeps(changes: [Change], part: Str) -> Bool {
  not changes.any(change => change is :leave_out(gone) and gone.part == part)
}

fn material_after(changes: [Change], part: Part) -> Text {
  for change in changes {
    if change is :material(swap) and swap.part == part.name { return swap.material }
  }

  part.material
}

fn method_after(changes: [Change], attachment: Attachment) -> Text {
  for change in changes {
    if change is :method(swap) and is_for(swap, attachment) { return swap.method }
  }

  attachment.method
}

fn is_for(swap: MethodChange, attachment: Attachment) -> Bool {
  swap.instead_of == attachment.method
    and ((swap.part == attachment.part and swap.to == attachment.to)
      or (swap.part == attachment.to and swap.to == attachment.part))
}
