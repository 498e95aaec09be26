// What the association's tables and a member's design have in common: their units, and the way
// that a mistake in either is reported.
import json { Json }
import unicode

// Weights are exact to the milligram, so they add up with nothing rounded.
pub type Grams = Decimal(3)
pub type Millimeters = Decimal(1)
pub type SquareCentimeters = Decimal(2)
pub type Percent = Decimal(2)
pub type GramsPerMilliliter = Decimal(3)

pub type Share = Percent where 0 <= it <= 100, "must be from 0 to 100"
pub type Density = GramsPerMilliliter where it > 0, "must be more than 0"
pub type Length = Millimeters where it > 0, "must be more than 0"
pub type Name = Text where not it.is_blank(), "can't be blank"

// Positive if `part` is more than that share of `whole`, and negative if it's less. Nothing is
// rounded.
pub fn compare_share(part: Grams, whole: Grams, share: Share) -> i128 {
  i128(part.units) * 10_000 - i128(whole.units) * i128(share.units)
}

// A mistake in the input. `place` is where it is, such as `stage "hot wash"`.
pub data Invalid { place: Text, problem: Text }

pub Invalid is Shown {
  fn text(self) -> Text { "{@place}: {@problem}" }
}

// Names one item for a message, as in `stage "hot wash"`.
pub fn named(kind: Str, name: Str) -> Text { "{kind} {json.quote(name)}" }

pub fn unknown(place: Str, kind: Str, name: Str) -> Invalid {
  Invalid { place, problem: "there's no {named(kind, name)}" }
}

pub fn decode<T: Json + Owned>(source: [u8]) -> T fails Invalid {
  // Strict, since a misspelled field would otherwise change a grade unnoticed.
  json.decode_strict<T>(source) catch e {
    fail Invalid {
      place: if e.path.is_empty() { "the file" } else { e.path },
      problem: "{e.reason}",
    }
  }
}

pub spec fn are_distinct(names: [Text]) -> Bool {
  every i in 0..names.size {
    every j in 0..i { names[i] != names[j] }
  }
}

// Refuses names that a reader would take for the same one, such as "Ñuñoa" and "ñuñoa".
pub fn check_distinct(kind: Str, names: [Text]) fails Invalid {
  claim if succeeds { are_distinct(names) }

  var seen = Set<Text>()
  for position, name in names {
    invariant every i in 0..position { seen.has(unicode.name_key(names[i])) }

    if not seen.add(unicode.name_key(name)) {
      fail Invalid { place: named(kind, name), problem: "is listed twice" }
    }
  }
}
