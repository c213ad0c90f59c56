// The text that the commands print.
import unicode
import ./train { Pair, Train }

pub fn orders(train: Train) -> Text {
  var shafts: List<List<Text>> = [["shaft", "ratio", "exactly"]]
  for shaft, speed in train.speeds {
    shafts.push([shaft, speed.to_float().to_fixed(4), "{speed}"])
  }

  var meshes: List<List<Text>> = [["mesh", "gears", "order", "exactly"]]
  for mesh in train.meshes {
    meshes.push([
      mesh.pair.name,
      gears(mesh.pair),
      mesh.order.to_float().to_fixed(4),
      "{mesh.order}",
    ])
  }

  "Shafts and meshes, for each turn of {train.tach_shaft}\n"
    + indented(unicode.format_table(shafts, [:left, :right]))
    + "\n"
    + indented(unicode.format_table(meshes, [:left, :left, :right]))
}

fn gears(pair: Pair) -> Text {
  "{pair.driver} {pair.driver_teeth}T : {pair.driven} {pair.driven_teeth}T"
}

fn indented(text: Str) -> Text { text.lines().map(line => "  {line}\n").join("") }
