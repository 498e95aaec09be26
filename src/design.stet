// A member's description of a package, and the check of it against the association's tables.
import graph
import json { Json }
import ./input { Grams, Invalid, Length, Name, SquareCentimeters, named }
import ./journey
import ./rules { Rules }

pub type Weight = Grams where it > 0, "must be more than 0"
pub type Area = SquareCentimeters where it >= 0, "can't be negative"

pub data Design { name: Name, parts: List<Part>, attachments: List<Attachment> = [] }

// Glue is a part too. It's attached to each of the parts that it holds together.
pub data Part {
  name: Name,
  role: Text,
  material: Text,
  grams: Weight,
  // The part falls through any hole that's larger than this.
  size_mm: Length,
  // The outer surface, including any that other parts cover.
  surface_cm2: Area,
  // The part that this one hides with its own surface, as long as they're in the same piece.
  // The design has to join them, directly or through other parts.
  covers: Text?,
  // Nothing may suggest another material for it.
  fixed: Bool = false,
  // A plan may leave it out.
  optional: Bool = false,
}

// It makes no difference which of the two parts is named first, or how often it's listed.
pub data Attachment { part: Text, to: Text, method: Text }

pub Design is Json
pub Part is Json { omits_defaults = true }

pub fn Design.read(source: [u8]) -> Design fails Invalid { input.decode<Design>(source) }

// An attachment between the parts at two positions.
pub data Link { from: Size, to: Size, method: Text }

// A design that has been checked. From here on, a part is known by its position in `parts`.
pub type Package {
  pub readonly parts: List<Part>,
  pub readonly links: List<Link>,
  pub readonly grams: Weight,
}
  claim @grams == @parts.sum(part => part.grams)
  claim every link in @links { link.from < @parts.size and link.to < @parts.size }
  claim input.are_distinct(@parts.map(part => Text(part.name)))

// The package has the design's parts, and a link for each of its attachments.
pub spec fn Package.is_of(self, design: Design) -> Bool {
  @parts == design.parts
    and @links.size == design.attachments.size
    and every position, link in @links { stands_for(@parts, link, design.attachments[position]) }
}

spec fn stands_for(parts: [Part], link: Link, attachment: Attachment) -> Bool {
  link.from < parts.size
    and link.to < parts.size
    and parts[link.from].name == attachment.part
    and parts[link.to].name == attachment.to
    and link.method == attachment.method
}

pub fn Package.new(rules: Rules, design: Design) -> Package fails Invalid {
  claim if succeeds { result.is_of(design) }

  input.check_distinct("part", design.parts.map(part => Text(part.name)))
  for part in design.parts { check_part(rules, part) }
  check_covers(design.parts)
  links = design.attachments.map(attachment => link_of(rules, design.parts, attachment))
  check_covers_are_joined(design.parts, links)
  Package { parts: design.parts, links, grams: total_weight(design.parts) }
}

// The package of a design that differs from this one's only in materials and methods that the rules
// offer. That needs none of `Package.new`'s checks, which can take longer than grading does.
pub fn Package.revised(self, take design: Design) -> Package {
  proved require @has_layout_of(design)
  claim result.is_of(old design)

  Design { parts, attachments, .. } = take design
  var links = List<Link>()
  for position, attachment in take attachments {
    links.push(Link { ..@links[position], method: take attachment.method })
  }

  Package { parts, links, grams: @grams }
}

// The design's parts have the same names and weights, and are joined to the same others.
pub spec fn Package.has_layout_of(self, design: Design) -> Bool {
  @parts.size == design.parts.size
    and @links.size == design.attachments.size
    and (every position, part in design.parts {
      part == Part { ..@parts[position], material: part.material }
    })
    and every position, attachment in design.attachments {
      stands_for(@parts, Link { ..@links[position], method: attachment.method }, attachment)
    }
}

fn check_part(rules: Rules, part: Part) {
  place = named("part", part.name)
  if not rules.tables.roles.has(part.role) { fail input.unknown(place, "role", part.role) }
  if not rules.tables.materials.has(part.material) {
    fail input.unknown(place, "material", part.material)
  }
}

// Parts that covered each other in a ring would all be hidden from an optical sorter.
fn check_covers(parts: [Part]) {
  var edges = List<(Int, Int)>()
  for position, part in parts {
    covered = part.covers else continue
    place = named("part", part.name)
    if covered == part.name { fail Invalid { place, problem: "can't cover itself" } }
    edges.push((position, position_of(parts, covered, place)))
  }

  layers = graph.Graph.from_edges(parts.size, edges) else panic("each edge joins two of the parts")
  if layers.cycles().find_where(ring => ring is not none) is some(position) {
    fail Invalid {
      place: named("part", parts[position].name),
      problem: "can't cover itself, even by way of other parts",
    }
  }
}

// A sleeve whose attachment was forgotten would be sorted apart from its bottle, and hide nothing.
fn check_covers_are_joined(parts: [Part], links: [Link]) {
  pieces = journey.group(parts.size, links)
  for position, part in parts {
    covered = part.covers else continue
    place = named("part", part.name)
    if pieces[position] != pieces[position_of(parts, covered, place)] {
      fail Invalid {
        place,
        problem: "covers {named("part", covered)}, but isn't joined to it. "
          + `Attach them, or leave out "covers"`,
      }
    }
  }
}

fn link_of(rules: Rules, parts: [Part], attachment: Attachment) -> Link {
  claim if succeeds { stands_for(parts, result, attachment) }

  place = "{named("attachment of", attachment.part)} {named("to", attachment.to)}"
  if attachment.part == attachment.to {
    fail Invalid { place, problem: "needs two different parts" }
  }

  if not rules.tables.methods.has(attachment.method) {
    fail input.unknown(place, "method", attachment.method)
  }

  Link {
    from: position_of(parts, attachment.part, place),
    to: position_of(parts, attachment.to, place),
    method: attachment.method,
  }
}

fn position_of(parts: [Part], name: Str, place: Str) -> Size {
  parts.find_where(part => part.name == name) else fail input.unknown(place, "part", name)
}

fn total_weight(parts: [Part]) -> Weight {
  claim if succeeds { result == parts.sum(part => part.grams) }

  var total: Grams = 0
  for part in parts {
    total = total.checked_add(Grams(part.grams))
      else fail Invalid { place: "parts", problem: "weigh too much to add up" }
  }

  Weight.of(total) else fail Invalid { place: "parts", problem: "can't be empty" }
}
