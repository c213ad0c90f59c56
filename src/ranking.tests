import ./bench { Bench }
import ./synthetic { steady_point }

// What a track showed. With so few levels, many of them tie.
type Heard = unmeasured | noise(Power) | in_the_curve(Power) | on_a_pass(Power)
type Power = Int where 1 <= it <= 3

fn finding_of(track: Track, heard: Heard) -> Finding {
  var finding = Finding {
    track,
    curve: [],
    loudest_on_a_pass: none,
    lasts_on_a_pass: false,
    moves_clear: true,
    exceeds_rate: false,
    may_be_hum: false,
  }

  match heard {
    :unmeasured => {}
    :noise(power) => finding.curve = [point_of(track, power, 9.0)]
    :in_the_curve(power) => finding.curve = [point_of(track, 9, 9.0), point_of(track, power, 0.0)]
    :on_a_pass(power) => {
      finding.curve = [point_of(track, 9, 9.0)]
      finding.loudest_on_a_pass = point_of(track, power, 0.0)
    }
  }

  finding
}

fn point_of(track: Track, power: Int, background: F64) -> Point {
  steady_point(600.0, F64(power), background, 10.0 * track.lowest_order())
}

// The meshes are m0, m1 and so on, and their orders are their teeth.
fn rows_of(teeth: [Int]) -> Text {
  List.filled_by(teeth.size, index => "m{index},in,{teeth[index]},s{index},1000").join("\n")
}

fn summary(entries: [Entry]) -> List<Text> {
  entries.map(entry => match entry.standing {
    :whines(whine) => "{entry.pair.name} x{whine.harmonic} at {whine.point.power}"
    :no_whine => "{entry.pair.name} quiet"
    :not_measured => "{entry.pair.name} unmeasured"
  })
}

test "levels are compared before rounding, and a tie goes to the lower order" {
  bench = Bench { gear_rows: rows_of([9, 7]) }
  var findings = bench.tracks().map(track => finding_of(track, :in_the_curve(1)))
  expect summary(rank(bench.train().meshes, findings)) == ["m1 x1 at 1", "m0 x1 at 1"]
  findings[1].curve[1].power = 1.000001
  expect summary(rank(bench.train().meshes, findings)) == ["m0 x1 at 1.000001", "m1 x1 at 1"]
}

test "a tie goes by the order of the loudest harmonic, and not by the mesh's own" {
  bench = Bench { gear_rows: rows_of([7, 9]), harmonics: 2 }
  var findings = bench.tracks().map(track => finding_of(track, :in_the_curve(2)))
  findings[0].curve[1].power = 1.0
  expect summary(rank(bench.train().meshes, findings)) == ["m1 x1 at 2", "m0 x2 at 2"]
}

// Goes down the levels and up the orders, and lists each mesh where it's first met.
fn plain_ranking(teeth: [Int], harmonics: Int, by_order: [Heard]) -> List<Text> {
  var lines = List<Text>(), listed = Set<Int>()
  for level in reverse 1..=3 {
    for order, heard in by_order {
      whines = match heard {
        :in_the_curve(power) | :on_a_pass(power) => power == level
        else => false
      }

      for index, count in teeth {
        if whines
            and order % count == 0
            and 1 <= order / count <= harmonics
            and not listed.has(index) {
          listed.add(index)
          lines.push("m{index} x{order / count} at {level}")
        }
      }
    }
  }

  for index, count in teeth {
    if listed.has(index) { continue }
    own = List.filled_by(harmonics, at => by_order[(at + 1) * count])
    lines.push(
      "m{index} " + if own.all(heard => heard == :unmeasured) { "unmeasured" } else { "quiet" }
    )
  }

  lines
}

type Teeth = Int where 1 <= it <= 6
type Gearbox = List<Teeth> where 1 <= it.size <= 6
type FewHarmonics = Int where 1 <= it <= 3

// Harmonics of these meshes often share an order with each other, the input shaft or the pump.
test "the ranking matches a plain model, and begins with the verdict's whine" (
  gearbox: Gearbox,
  harmonics: FewHarmonics,
  by_order: [Heard; 19],
) {
  teeth = gearbox.map(count => Int(count))
  bench = Bench { gear_rows: rows_of(teeth), source_rows: "pump,in,5,3", harmonics }
  findings = bench.tracks().map(track => finding_of(track, by_order[track.sources[0].order.top]))

  ranked = rank(bench.train().meshes, findings)
  expect summary(ranked) == plain_ranking(teeth, harmonics, by_order)
  if analysis.loudest_of(findings.filter(finding => finding.track.has_mesh()))
      is some((blamed, point)) {
    expect ranked[0].standing is :whines(first)
      and first.point == point
      and first.track == blamed.track
  }
}
