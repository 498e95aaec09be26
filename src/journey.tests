import ./design { Attachment, Design }
import ./samples

fn journeys(district: Str, design: Design) -> List<Journey> {
  follow(samples.example_rules(), samples.district(district), samples.checked(design)).journeys
}

fn places(district: Str, design: Design) -> List<Place> {
  journeys(district, design).map(journey => journey.place)
}

const pet_flake: Place = :sent(:stream("PET flake"))
const polyolefin_flake: Place = :sent(:stream("polyolefin flake"))
const discarded: Place = :sent(:discard)

test "a cap rides through the screen on its bottle, and floats off in the wash" {
  [bottle, cap, ..] = journeys("Ñuñoa", samples.bottle()) else panic("it has four parts")
  expect bottle == Journey { service: "kerbside", stages: [0, 1, 2, 3], place: pet_flake }
  expect cap == Journey { ..bottle, place: polyolefin_flake }
}

test "a loose cap falls through the screen" {
  var design = samples.bottle()
  _ = design.attachments.remove(0)
  expect journeys("Ñuñoa", design)[1]
    == Journey { service: "kerbside", stages: [0], place: discarded }
}

test "a label stays on its bottle unless the glue dissolves" {
  expect places("Ñuñoa", samples.bottle()) == [pet_flake, polyolefin_flake, pet_flake, pet_flake]
  expect places("Ñuñoa", samples.bottle_with([("glue", "wash-off glue")]))
    == [pet_flake, polyolefin_flake, discarded, :dissolved]
}

test "a stage that a piece never reaches breaks nothing" {
  // The wash would take the sleeve off, but the optical sorter comes first.
  expect places("Ñuñoa", samples.sleeved_bottle()) == [discarded, discarded, discarded]
  expect places("Valdivia", samples.sleeved_bottle()) == [pet_flake, polyolefin_flake, pet_flake]
}

test "a piece is collected by its main material" {
  expect places("Putre", samples.bottle()).all(place => place == :uncollected)
  expect places("Valdivia", samples.bottle_with([("bottle", "PVC"), ("cap", "PET")]))
    .all(place => place == :uncollected)
}

test "parts that aren't attached can go to different services" {
  design = samples.loose([samples.part("jar", "glass", 200), samples.part("tray", "PET", 9)])
  expect journeys("Ñuñoa", design).map(journey => journey.service else "")
    == ["bottle bank", "kerbside"]
}

test "a part that's attached in two ways stays until both are broken" {
  var design = samples.bottle()
  design.attachments.push(Attachment { part: "bottle", to: "cap", method: "bond" })
  expect places("Ñuñoa", design)[1] == pet_flake
}
