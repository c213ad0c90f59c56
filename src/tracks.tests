fn tracks_of(rows: Str, harmonics: Harmonics, window: Window, other_rows: Str) -> List<Track> {
  gears = train.parse("mesh,driver,driver_teeth,driven,driven_teeth\n{rows}", none)
  listed = others.parse("source,shaft,per_turn,harmonics\n{other_rows}", gears, harmonics)
  of_train(gears, harmonics, window, listed)
}

fn names_of(rows: Str, harmonics: Harmonics, window: Window, other_rows: Str = "") -> List<Text> {
  tracks_of(rows, harmonics, window, other_rows).map(track => track.name())
}

test "each harmonic has its own track, from the lowest order up" {
  expect names_of("a,in,23,mid,41\nb,mid,19,out,37", 2, 32) == ["b", "b x2", "a", "a x2"]
}

test "orders that are exactly 8 lines apart are resolved, and closer ones aren't" {
  rows = "a,in,20,mid,80\nb,mid,81,out,90"  // The orders are 20 and 20.25.
  expect names_of(rows, 1, 32) == ["a", "b"]
  expect names_of(rows, 1, 31) == ["a + b"]
}

test "no window separates the two meshes of an idler" {
  expect names_of("a,in,20,idler,31\nb,idler,31,out,50", 1, 1_000_000) == ["a + b"]
}

test "a mesh is named with another's harmonic, or with a shaft" {
  expect names_of("a,in,20,mid,40\nb,mid,20,out,50", 2, 32) == ["b", "a + b x2", "a x2"]
  expect names_of("a,in,10,mid,100\nb,mid,11,out,50", 1, 32) == ["shaft in + b", "a"]
}

type Teeth = Int where 20 <= it <= 40
type Branches = List<Teeth> where it.size <= 8

// The middle shaft turns at 1/16, so with 32 revolutions, meshes under 4 teeth apart overlap.
test "a track ends exactly where the next order is far enough away" (branches: Branches) {
  teeth = branches.sorted()
  var rows = "top,in,10,mid,160\n", expected = ""
  for index, count in teeth {
    rows.add("m{index},mid,{count},s{index},1000\n")
    if index > 0 {
      expected.add(if count - teeth[index - 1] < 4 { " + " } else { "; " })
    }

    expected.add("m{index}")
  }

  expect names_of(rows, 1, 32).join("; ")
    == if teeth.is_empty() { "top" } else { "{expected}; top" }
}

test "a harmonic whose exact order is too long is refused, and not left out" {
  rows = "a,in,600000000000000,out,20"
  expect names_of(rows, 1, 32) == ["a"]
  expect names_of(rows, 2, 32) fails train.Problem.too_long("a")
}

test "each harmonic of an other source has a track, or joins the one that it's too close to" {
  expect names_of("a,in,20,out,40", 1, 32, "pump,in,6.75,3") == ["pump", "pump x2", "a", "pump x3"]
  expect names_of("a,in,20,out,40", 1, 31, "pump,in,6.75,3") == ["pump", "pump x2", "a + pump x3"]
}

test "an other source can chain two meshes together" {
  rows = "a,in,20,mid,80\nb,mid,81,out,90"
  expect names_of(rows, 1, 32, "pump,in,20.1,1") == ["a + pump + b"]
}

test "at equal orders meshes come first, then other sources in their order, then shafts" {
  expect names_of("m,in,1,out,9", 1, 32, "z,in,1,1\na,out,9,1") == ["m + z + a + shaft in"]
}

test "thousands of harmonics can be one track" {
  rows = List.filled_by(50, index => "s{index},in,{50 + index}/100,100").join("\n")
  expect tracks_of("a,in,20,out,40", 1, 8, rows).map(track => track.sources.size) == [5003]
}
