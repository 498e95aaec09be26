// The rules that `assess` is proved to keep. They're stated of just what it's given and what it
// returns, so they don't rely on any of the steps between.
import ./design { Design }
import ./recyclability { DistrictResult, PartResult }
import ./rules { Rules, Stage }

pub spec fn lists_every_part(design: Design, found: DistrictResult) -> Bool {
  found.parts.size == design.parts.size and every position, part in design.parts {
    found.parts[position].name == part.name
      and found.parts[position].material == part.material
      and found.parts[position].grams == part.grams
  }
}

pub spec fn keeps_parts_together(rules: Rules, design: Design, found: DistrictResult) -> Bool {
  opaque
  every attachment in design.attachments {
    every a in found.parts {
      every b in found.parts {
        if a.name == attachment.part and b.name == attachment.to {
          travel_together(rules.tables.stages, attachment.method, a, b)
        }
      }
    }
  }
}

// Two attached parts take the same service, and the same stages up to and including one that breaks
// their attachment. Failing that, they end in the same place.
pub spec fn travel_together(stages: [Stage], method: Text, a: PartResult, b: PartResult) -> Bool {
  a.service == b.service
    and ((a.stages == b.stages and a.fate.is_in_same_place(b.fate)) or any step, name in a.stages {
      step < b.stages.size
        and a.stages[..step + 1] == b.stages[..step + 1]
        and any stage in stages { stage.name == name and can_part(stage, method, a, b) }
    })
}

spec fn can_part(stage: Stage, method: Text, a: PartResult, b: PartResult) -> Bool {
  stage.breaks.has(method) or stage.dissolves.has(a.material) or stage.dissolves.has(b.material)
}
