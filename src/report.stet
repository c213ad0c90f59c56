// The text that the commands print.
import unicode
import ./tracks { Track, Window }
import ./train { Pair, Train }

pub fn orders(train: Train, tracks: [Track], window: Window) -> Text {
  var shafts: List<List<Text>> = [["shaft", "ratio", "exactly"]]
  for shaft, speed in train.speeds {
    shafts.push([shaft, speed.to_float().to_fixed(4), "{speed}"])
  }

  var meshes: List<List<Text>> = [["mesh", "gears", "order", "exactly"]]
  for mesh in train.meshes {
    meshes.push([
      mesh.pair.name,
      gears(mesh.pair),
      mesh.order.to_float().to_fixed(4),
      "{mesh.order}",
    ])
  }

  "Shafts and meshes, for each turn of {train.tach_shaft}\n"
    + indented(unicode.format_table(shafts, [:left, :right]))
    + "\n"
    + indented(unicode.format_table(meshes, [:left, :left, :right]))
    + unresolved(tracks, window)
}

fn unresolved(tracks: [Track], window: Window) -> Text {
  var lines = ""
  for track in tracks {
    if track.sources.size > 1 {
      lines.add(
        "  {track.name()}: orders {track.sources.map(source => "{source.order}").join(", ")}\n"
      )
    }
  }

  if lines.is_empty() { return "" }
  "\nToo close to tell apart in a window of {window} revolutions\n{lines}"
}

fn gears(pair: Pair) -> Text {
  "{pair.driver} {pair.driver_teeth}T : {pair.driven} {pair.driven_teeth}T"
}

fn indented(text: Str) -> Text { text.lines().map(line => "  {line}\n").join("") }
