// What `orders` prints: the exact ratios and orders, and the groups that a window can't resolve.
import unicode
import ./others { Other }
import ./tracks { Track, Window }
import ./train { Train }
import ./wording { advice, gears, indented, names_groups }

pub fn orders(train: Train, others: [Other], tracks: [Track], window: Window) -> Text {
  claim names_groups(result, tracks)

  var shafts: List<List<Text>> = [["shaft", "ratio", "exactly"]]
  for shaft, speed in train.speeds {
    shafts.push([shaft, speed.to_float().to_fixed(4), "{speed}"])
  }

  var meshes: List<List<Text>> = [["mesh", "gears", "order", "exactly"]]
  for mesh in train.meshes {
    meshes.push([
      mesh.pair.name,
      gears(mesh.pair),
      mesh.order.to_float().to_fixed(4),
      "{mesh.order}",
    ])
  }

  "Shafts and meshes, for each turn of {train.tach_shaft}\n"
    + indented(unicode.format_table(shafts, [:left, :right]))
    + "\n"
    + indented(unicode.format_table(meshes, [:left, :left, :right]))
    + other_sources(others)
    + unresolved(tracks, window)
}

fn other_sources(others: [Other]) -> Text {
  if others.is_empty() { return "" }
  var rows: List<List<Text>> = [["source", "cycles", "order", "exactly"]]
  for other in others {
    order = other.orders[0]
    rows.push([other.name, "{other.cycles}", order.to_float().to_fixed(4), "{order}"])
  }

  "\n" + indented(unicode.format_table(rows, [:left, :left, :right]))
}

fn unresolved(tracks: [Track], window: Window) -> Text {
  claim names_groups(result, tracks)

  var lines = ""
  for track in tracks {
    if track.sources.size > 1 {
      lines.add(
        "  {track.name()}: orders {track.sources.map(source => "{source.order}").join(", ")}"
      )
      lines.add(if track.is_mixed() { ". {advice(track)}\n" } else { "\n" })
    }
  }

  if lines.is_empty() { return "" }
  "\nToo close to tell apart in a window of {window} revolutions\n{lines}"
}
