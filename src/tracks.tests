import ./bench { Bench }

fn names_of(
  gear_rows: Str,
  harmonics: Harmonics,
  window: Window,
  source_rows: Str = "",
) -> List<Text> {
  Bench { gear_rows, source_rows, harmonics, window }.tracks().map(track => track.name())
}

test "each harmonic has its own track, from the lowest order up" {
  expect names_of("a,in,23,mid,41\nb,mid,19,out,37", 2, 32) == ["b", "b x2", "a", "a x2"]
}

test "orders that are exactly 8 lines apart are resolved, and closer ones aren't" {
  rows = "a,in,20,mid,80\nb,mid,81,out,90"  // The orders are 20 and 20.25.
  expect names_of(rows, 1, 32) == ["a", "b"]
  expect names_of(rows, 1, 31) == ["a + b"]
}

test "no window separates the two meshes of an idler" {
  expect names_of("a,in,20,idler,31\nb,idler,31,out,50", 1, 1_000_000) == ["a + b"]
}

test "a mesh is named with another's harmonic, or with a shaft" {
  expect names_of("a,in,20,mid,40\nb,mid,20,out,50", 2, 32) == ["b", "a + b x2", "a x2"]
  expect names_of("a,in,10,mid,100\nb,mid,11,out,50", 1, 32) == ["shaft in + b", "a"]
}

type Teeth = Int where 20 <= it <= 40
type Branches = List<Teeth> where it.size <= 8

// The middle shaft turns at 1/16, so with 32 revolutions, meshes under 4 teeth apart overlap.
test "a track ends exactly where the next order is far enough away" (branches: Branches) {
  teeth = branches.sorted()
  var rows = "top,in,10,mid,160\n", expected = ""
  for index, count in teeth {
    rows.add("m{index},mid,{count},s{index},1000\n")
    if index > 0 {
      expected.add(if count - teeth[index - 1] < 4 { " + " } else { "; " })
    }

    expected.add("m{index}")
  }

  expect names_of(rows, 1, 32).join("; ")
    == if teeth.is_empty() { "top" } else { "{expected}; top" }
}

test "a harmonic whose exact order is too long is refused, and not left out" {
  rows = "a,in,600000000000000,out,20"
  expect names_of(rows, 1, 32) == ["a"]
  expect names_of(rows, 2, 32) fails train.Problem.too_long("a")
}

test "each harmonic of an other source has a track, or joins the one that it's too close to" {
  expect names_of("a,in,20,out,40", 1, 32, "pump,in,6.75,3") == ["pump", "pump x2", "a", "pump x3"]
  expect names_of("a,in,20,out,40", 1, 31, "pump,in,6.75,3") == ["pump", "pump x2", "a + pump x3"]
}

test "an other source can chain two meshes together" {
  rows = "a,in,20,mid,80\nb,mid,81,out,90"
  expect names_of(rows, 1, 32, "pump,in,20.1,1") == ["a + pump + b"]
}

test "at equal orders meshes come first, then other sources in their order, then shafts" {
  expect names_of("m,in,1,out,9", 1, 32, "z,in,1,1\na,out,9,1") == ["m + z + a + shaft in"]
}

test "thousands of harmonics can be one track" {
  rows = List.filled_by(50, index => "s{index},in,{50 + index}/100,100").join("\n")
  bench = Bench { gear_rows: "a,in,20,out,40", source_rows: rows, window: 8 }
  expect bench.tracks().map(track => track.sources.size) == [5003]
}

// The advice for the only mixed track in a window of 8. Mesh a is at order 20, and b at 20.25.
fn advised(source_rows: Str) -> Window? {
  bench = Bench { gear_rows: "a,in,20,mid,80\nb,mid,81,out,90", source_rows, window: 8 }
  mixed = bench.tracks().filter(track => track.is_mixed())
  [track] = mixed else panic("there are {mixed.size} mixed tracks")
  track.separating_window()
}

test "the advised window clears every mesh in the track, but needn't part the meshes" {
  expect advised("pump,in,19.5,1") == 16
  expect advised("pump,in,19.5,1\nfan,in,20.6,1") == 23
  expect advised("pump,in,20.1,1") == 80
}

test "no window is advised beyond the longest that's allowed" {
  expect advised("pump,in,20.000008,1") == 1_000_000
  expect advised("pump,in,{each("20.000007999999", "20")},1") is none
}

test "a shaft can chain a mesh to an other source" {
  // The orders are 0.6 for the mesh, 1 for the shaft and 1.5 for the pump.
  gear_rows = "a,in,10,mid,1000\nb,mid,60,out,9000"
  track = Bench { gear_rows, source_rows: "pump,in,3/2,1", window: 8 }.tracks()[0]
  expect track.name().ends_with("b + shaft in + pump") and track.separating_window() == 16
}

type Speeds = List<(Teeth, Repeats)> where it.size <= 4
type Repeats = Int where 1 <= it <= 4

// The meshes are at 1.25 to 2.5 and twice that, among shafts and other sources from 0.8 up.
test "the advised window separates a track's meshes when all is grouped again, and no shorter does" (
  branches: Branches,
  speeds: Speeds,
) {
  var rows = "top,in,10,mid,160\n", other_rows = ""
  for index, teeth in branches { rows.add("m{index},mid,{teeth},s{index},{19 + 3 * index}\n") }
  for index, (cycles, repeats) in speeds { other_rows.add("o{index},in,{cycles}/25,{repeats}\n") }
  bench = Bench { gear_rows: rows, source_rows: other_rows, harmonics: 2, window: 8 }
  for track in bench.tracks().filter(track => track.is_mixed()) {
    meshes = track.sources.filter(source => source.is_mesh())
    advice = track.separating_window()
    enough = advice else 1_000_001
    for window in [8, (8 + enough) / 2, enough - 1, enough].filter(window => window <= 1_000_000) {
      is_shared = Bench { ..bench, window }.tracks().any(again => {
        meshes.any(mesh => again.sources.has(mesh))
          and again.sources.any(source => source.origin is :other(_, _, _))
      })

      expect is_shared == (window < enough)
    }
  }
}
