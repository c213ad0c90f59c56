// The sources of vibration that are tied to rotation, and which of them can't be told apart.
import ./fraction { Fraction, Term }
import ./others { Cycles, Other }
import ./train { Mesh, Name, Pair, Train }

// How many revolutions each spectrum covers. A spectrum has this many lines to an order.
pub type Window = Int where shortest_window <= it <= longest_window

const shortest_window = 8
const longest_window = 1_000_000

pub type Harmonics = Int where 1 <= it <= 100

// A pure tone spreads this many lines to either side of its order.
pub const lobe_lines = 4

pub type Origin =
  | mesh(pair: Pair, harmonic: Int)
  | other(name: Name, cycles: Cycles, harmonic: Int)
  | shaft(Text)

pub data Source { origin: Origin, order: Fraction }

// Sources that are measured as one, from the lowest order up. Nothing measures or names a source
// except through its track, and only this module can make one.
pub type Track { pub readonly sources: List<Source> } where sources.size > 0

spec fn source_name(source: Source) -> [u8] {
  match source.origin {
    :mesh(pair, harmonic) => harmonic_name(pair.name, harmonic)
    :other(name, _, harmonic) => harmonic_name(name, harmonic)
    :shaft(name) => "shaft " + name.bytes
  }
}

spec fn harmonic_name(name: [u8], harmonic: Int) -> [u8] {
  name + if harmonic == 1 { "" } else { " x" + signed_decimal(harmonic) }
}

// The names of all of a track's sources, together.
pub spec fn full_name(track: Track) -> [u8] {
  track.sources.map(source => source_name(source)).join(" + ")
}

pub fn Source.name(self) -> Text {
  claim result == source_name(self)

  match @origin {
    :mesh(pair, 1) => pair.name
    :mesh(pair, harmonic) => "{pair.name} x{harmonic}"
    :other(name, _, 1) => name
    :other(name, _, harmonic) => "{name} x{harmonic}"
    :shaft(name) => "shaft {name}"
  }
}

pub fn Source.is_mesh(self) -> Bool { @origin is :mesh(_, _) }
pub fn Source.is_other(self) -> Bool { @origin is :other(_, _, _) }
pub fn Source.is_shaft(self) -> Bool { @origin is :shaft(_) }

pub fn Track.name(self) -> Text {
  claim result == full_name(self)

  @sources.map(source => source.name()).join(" + ")
}

pub fn Track.has_mesh(self) -> Bool { @sources.any(source => source.is_mesh()) }
pub fn Track.is_mixed(self) -> Bool { @has_mesh() and @sources.any(source => source.is_other()) }

pub fn Track.has_first_harmonic(self) -> Bool {
  @sources.any(source => source.origin is :mesh(_, 1))
}

pub fn Track.lowest_order(self) -> F64 { @sources[0].order.to_float() }
pub fn Track.highest_order(self) -> F64 { @sources[@sources.size - 1].order.to_float() }

spec fn is_harmonic(source: Source, mesh: Mesh, harmonic: Int) -> Bool {
  source.origin is :mesh(pair, number)
    and pair == mesh.pair
    and number == harmonic
    and source.order.top * mesh.order.bottom == source.order.bottom * mesh.order.top * harmonic
}

spec fn has_harmonic(sources: [Source], mesh: Mesh, harmonic: Int) -> Bool {
  any source in sources { is_harmonic(source, mesh, harmonic) }
}

spec fn lists_all(sources: [Source], train: Train, harmonics: Int) -> Bool {
  every mesh in train.meshes {
    every harmonic in 1..=harmonics { has_harmonic(sources, mesh, harmonic) }
  }
    and every shaft, speed in train.speeds {
      sources.has(Source { origin: :shaft(shaft), order: speed })
    }
}

// Lists each harmonic of each mesh and each other source. The shafts are listed too, so that a slow
// mesh isn't blamed alone for what may be a shaft's unbalance.
fn sources_of(train: Train, harmonics: Harmonics, others: [Other]) -> List<Source> {
  claim if succeeds { lists_all(result, train, harmonics) }

  // So there's no room for anything else, or for a source to be listed twice.
  claim if succeeds {
    result.size
      == train.meshes.size * harmonics + others.sum(other => other.orders.size) + train.speeds.size
  }

  // They go from the lowest order up.
  claim if succeeds {
    every index in 1..result.size {
      spec low = result[index - 1].order
      spec high = result[index].order
      low.top * high.bottom <= high.top * low.bottom
    }
  }

  var sources = List<Source>()
  for mesh in train.meshes {
    for harmonic in 1..=harmonics { sources.push(harmonic_of(mesh, harmonic)) }
  }

  for other in others {
    for index, order in other.orders {
      sources.push(Source { origin: :other(other.name, other.cycles, index + 1), order })
    }
  }

  for shaft, speed in train.speeds { sources.push(Source { origin: :shaft(shaft), order: speed }) }

  // Those of equal order stay as they were listed.
  sources.sort_with((a, b) => a.order.is_below(b.order))
  sources
}

fn harmonic_of(mesh: Mesh, harmonic: Term) -> Source {
  claim if succeeds {
    result.origin == :mesh(mesh.pair, harmonic)
      and result.order.top * mesh.order.bottom == result.order.bottom * mesh.order.top * harmonic
  }

  order = mesh.order.scaled(harmonic, 1) else fail train.Problem.too_long(mesh.pair.name)
  Source { origin: :mesh(mesh.pair, harmonic), order }
}

// Whether two tones at these orders would overlap in the spectrum.
pub fn is_too_close(a: Fraction, b: Fraction, window: Window) -> Bool {
  // They're less than 8 / window apart.
  claim result
    == (-8 * a.bottom * b.bottom
      < (a.top * b.bottom - b.top * a.bottom) * window
      < 8 * a.bottom * b.bottom)

  difference = i128(a.top) * b.bottom - i128(b.top) * a.bottom
  max(difference, -difference) * window < i128(a.bottom) * b.bottom * (2 * lobe_lines)
}

// Whether `order` is less than 8 / window from `top / bottom`.
spec fn is_beside(order: Fraction, top: Int, bottom: Int, window: Int) -> Bool {
  -8 * order.bottom * bottom
    < (order.top * bottom - top * order.bottom) * window
    < 8 * order.bottom * bottom
}

// Whether a track holds every shaft and every harmonic of the train that's beside this order.
spec fn holds_all_beside(
  track: Track,
  order: Fraction,
  train: Train,
  harmonics: Int,
  window: Int,
) -> Bool {
  every shaft, speed in train.speeds {
    if is_beside(order, speed.top, speed.bottom, window) {
      track.sources.has(Source { origin: :shaft(shaft), order: speed })
    }
  }
    and every mesh in train.meshes {
      every harmonic in 1..=harmonics {
        if is_beside(order, mesh.order.top * harmonic, mesh.order.bottom, window) {
          has_harmonic(track.sources, mesh, harmonic)
        }
      }
    }
}

// Whether each harmonic of each mesh has a track, and no track leaves out what it could be taken
// for.
pub spec fn covers(tracks: [Track], train: Train, harmonics: Int, window: Int) -> Bool {
  every mesh in train.meshes {
    every harmonic in 1..=harmonics {
      any track in tracks { has_harmonic(track.sources, mesh, harmonic) }
    }
  }
    and every track in tracks {
      every source in track.sources {
        holds_all_beside(track, source.order, train, harmonics, window)
      }
    }
}

pub fn of_train(
  train: Train,
  harmonics: Harmonics,
  window: Window,
  others: [Other] = [],
) -> List<Track> {
  claim if succeeds { covers(result, train, harmonics, window) }

  sources = sources_of(train, harmonics, others)
  tracks = group(sources, window)
  prove every track in tracks {
    every member in track.sources {
      holds_all_beside(track, member.order, train, harmonics, window)
    }
  } by {
    complete_track_holds_all(track, member, sources, train, harmonics, window)
  }

  tracks
}

proof fn complete_track_holds_all(
  track: Track,
  member: Source,
  sources: [Source],
  train: Train,
  harmonics: Harmonics,
  window: Window,
) {
  require lists_all(sources, train, harmonics),
    is_complete(track.sources, sources, window),
    track.sources.has(member)
  claim holds_all_beside(track, member.order, train, harmonics, window)

  prove every mesh in train.meshes {
    every harmonic in 1..=harmonics {
      every other in sources {
        if is_harmonic(other, mesh, harmonic)
            and is_beside(member.order, mesh.order.top * harmonic, mesh.order.bottom, window) {
          track.sources.has(other)
        }
      }
    }
  } by {
    beside_equal_order(
      member.order,
      other.order,
      mesh.order.top * harmonic,
      mesh.order.bottom,
      window,
    )
  }
}

// Closeness doesn't depend on whether a fraction is in lowest terms.
proof fn beside_equal_order(order: Fraction, other: Fraction, top: Int, bottom: Int, window: Int) {
  require bottom > 0,
    other.top * bottom == other.bottom * top,
    is_beside(order, top, bottom, window)
  claim is_beside(order, other.top, other.bottom, window)
}

// Makes a track for each harmonic, or for each group that's too close to resolve. `sources` has to
// be sorted by order.
fn group(sources: [Source], window: Window) -> List<Track> {
  // No harmonic is left out.
  claim every source in sources {
    if not source.is_shaft() {
      any track in result { track.sources.has(source) }
    }
  }

  // A track that names a source also names everything that's too close to it.
  claim every track in result { is_complete(track.sources, sources, window) }

  // Closeness chains: if b overlaps both a and c, no part of the spectrum is a's or c's alone. So a
  // group ends only at a gap.
  var tracks = List<Track>(), first = 0
  for last, source in sources {
    if sources.get(last + 1) is some(next) and is_too_close(source.order, next.order, window) {
      continue
    }

    members = sources[first..last + 1]
    if members.any(member => not member.is_shaft()) { tracks.push(Track { sources: members }) }
    first = last + 1
  }

  tracks
}

spec fn is_complete(members: [Source], sources: [Source], window: Window) -> Bool {
  every member in members {
    every other in sources {
      if is_too_close(member.order, other.order, window) { members.has(other) }
    }
  }
}

// The shortest window at which none of this track's meshes shares a track with an other source, if
// there's one. A longer window only ever splits a track, so no source outside it matters.
pub fn Track.separating_window(self) -> Window? {
  var low = shortest_window, high = longest_window + 1
  while low < high {
    middle = (low + high) / 2
    if mixes(@sources, middle) { low = middle + 1 } else { high = middle }
  }

  Window.of(low)
}

fn mixes(sources: [Source], window: Window) -> Bool {
  group(sources, window).any(track => track.is_mixed())
}
