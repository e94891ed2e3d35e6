// Puts the town into words.
import ./lots { Lot }
import ./projects { Project }
import ./reply { Reply }
import ./town { Town }

pub fn materials(town: Town) -> Reply {
  var details = List<Text>()
  for material, packing in town.packings {
    details.push("{material}: {packing.units} to a crate of {packing.kg} kg and {packing.liters} L")
    for lot in town.supplies.lots_of(material) {
      if lot.units > 0 { details.push("  {describe_lot(lot)}") }
    }
  }

  Reply { details, summary: town.packings.size.with_noun("material", "materials") }
}

fn describe_lot(lot: Lot) -> Text {
  var parts: List<Text> = lot.shares.map((project, units) => "{units} for {project}")
  if lot.spare() > 0 { parts.push("{lot.spare()} spare") }
  "in town: {parts.join(", ")}"
}

pub fn project(project: Project) -> Reply {
  var details = List<Text>()
  for at, stage in project.stages {
    closes = if at + 1 == project.stages_to_close_in() { ", weathertight" } else { "" }
    needs = stage.needs.map((material, units) => " {material}={units}").join("")
    details.push("{stage.name} ({stage.days.with_noun("day", "days")}{closes}){needs}")
  }

  Reply { details, summary: "priority {project.priority}" }
}
