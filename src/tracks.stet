// The sources of vibration that are tied to rotation, and which of them can't be told apart.
import ./fraction { Fraction, Term }
import ./others { Cycles, Other }
import ./train { Mesh, Name, Pair, Train }

// How many revolutions each spectrum covers. A spectrum has this many lines to an order.
pub type Window = Int where shortest_window <= it <= longest_window

const shortest_window = 8
const longest_window = 1_000_000

pub type Harmonics = Int where 1 <= it <= 100

// A pure tone spreads this many lines to either side of its order.
pub const lobe_lines = 4

pub type Origin =
  | mesh(pair: Pair, harmonic: Int)
  | other(name: Name, cycles: Cycles, harmonic: Int)
  | shaft(Text)

pub data Source { origin: Origin, order: Fraction }

// Sources that are measured as one, from the lowest order up. Nothing measures or names a source
// except through its track, and only this module can make one.
pub type Track { pub readonly sources: List<Source> } where sources.size > 0
  claim is_rising(@sources)

spec fn is_at_most(low: Fraction, high: Fraction) -> Bool {
  low.top * high.bottom <= high.top * low.bottom
}

spec fn is_rising(sources: [Source]) -> Bool {
  every high in 0..sources.size {
    every low in 0..high { is_at_most(sources[low].order, sources[high].order) }
  }
}

spec fn source_name(source: Source) -> [u8] {
  match source.origin {
    :mesh(pair, harmonic) => harmonic_name(pair.name, harmonic)
    :other(name, _, harmonic) => harmonic_name(name, harmonic)
    :shaft(name) => "shaft " + name.bytes
  }
}

spec fn harmonic_name(name: [u8], harmonic: Int) -> [u8] {
  name + if harmonic == 1 { "" } else { " x" + signed_decimal(harmonic) }
}

// The names of all of a track's sources, together.
pub spec fn full_name(track: Track) -> [u8] {
  track.sources.map(source => source_name(source)).join(" + ")
}

pub fn Source.name(self) -> Text {
  claim result == source_name(self)

  @origin.printed_name()
}

pub fn Origin.printed_name(self) -> Text {
  match self {
    :mesh(pair, 1) => pair.name
    :mesh(pair, harmonic) => "{pair.name} x{harmonic}"
    :other(name, _, 1) => name
    :other(name, _, harmonic) => "{name} x{harmonic}"
    :shaft(name) => "shaft {name}"
  }
}

pub fn Source.is_mesh(self) -> Bool { @origin is :mesh(_, _) }
pub fn Source.is_other(self) -> Bool { @origin is :other(_, _, _) }
pub fn Source.is_shaft(self) -> Bool { @origin is :shaft(_) }

pub fn Track.name(self) -> Text {
  claim result == full_name(self)

  @sources.map(source => source.name()).join(" + ")
}

pub fn Track.has_mesh(self) -> Bool { @sources.any(source => source.is_mesh()) }
pub fn Track.is_mixed(self) -> Bool { @has_mesh() and @sources.any(source => source.is_other()) }

pub fn Track.has_first_harmonic(self) -> Bool {
  @sources.any(source => source.origin is :mesh(_, 1))
}

// The lowest of this pair's harmonics that the track holds, with its order.
pub fn Track.lowest_harmonic_of(self, pair: Pair) -> (Int, Fraction)? {
  for source in @sources {
    if source.origin is :mesh(own, harmonic) and own == pair { return (harmonic, source.order) }
  }

  none
}

pub fn Track.lowest_order(self) -> F64 { @sources[0].order.to_float() }
pub fn Track.highest_order(self) -> F64 { @sources[@sources.size - 1].order.to_float() }

spec fn is_harmonic(source: Source, mesh: Mesh, harmonic: Int) -> Bool {
  source.origin is :mesh(pair, number)
    and pair == mesh.pair
    and number == harmonic
    and source.order.top * mesh.order.bottom == source.order.bottom * mesh.order.top * harmonic
}

spec fn has_harmonic(sources: [Source], mesh: Mesh, harmonic: Int) -> Bool {
  any source in sources { is_harmonic(source, mesh, harmonic) }
}

spec fn lists_meshes(sources: [Source], meshes: [Mesh], harmonics: Int) -> Bool {
  every mesh in meshes {
    every harmonic in 1..=harmonics { has_harmonic(sources, mesh, harmonic) }
  }
}

spec fn has_other_harmonic(
  sources: [Source],
  other: Other,
  harmonic: Int,
  order: Fraction,
) -> Bool {
  any source in sources {
    source.origin is :other(name, cycles, number)
      and name == other.name
      and cycles == other.cycles
      and number == harmonic
      and source.order == order
  }
}

spec fn lists_others(sources: [Source], others: [Other]) -> Bool {
  every other in others {
    every index, order in other.orders { has_other_harmonic(sources, other, index + 1, order) }
  }
}

spec fn lists_all(sources: [Source], train: Train, others: [Other], harmonics: Int) -> Bool {
  lists_meshes(sources, train.meshes, harmonics)
    and lists_others(sources, others)
    and every shaft, speed in train.speeds {
      sources.has(Source { origin: :shaft(shaft), order: speed })
    }
}

// Lists each harmonic of each mesh and each other source. The shafts are listed too, so that a slow
// mesh isn't blamed alone for what may be a shaft's unbalance.
fn sources_of(train: Train, harmonics: Harmonics, others: [Other]) -> List<Source> {
  claim if succeeds { lists_all(result, train, others, harmonics) }

  // So there's no room for anything else, or for a source to be listed twice.
  claim if succeeds {
    result.size
      == train.meshes.size * harmonics + others.sum(other => other.orders.size) + train.speeds.size
  }

  claim if succeeds { is_rising(result) }

  var sources = harmonics_of_meshes(train.meshes, harmonics)
    + harmonics_of_others(others)
    + train.speeds.map((shaft, speed) => Source { origin: :shaft(shaft), order: speed })

  // Those of equal order stay as they were listed.
  sources.sort_with((a, b) => a.order.is_below(b.order))
  sources
}

fn harmonics_of_meshes(meshes: [Mesh], harmonics: Harmonics) -> List<Source> {
  claim if succeeds {
    lists_meshes(result, meshes, harmonics) and result.size == meshes.size * harmonics
  }

  var sources = List<Source>()
  for mesh in meshes {
    for harmonic in 1..=harmonics { sources.push(harmonic_of(mesh, harmonic)) }
  }

  sources
}

fn harmonic_of(mesh: Mesh, harmonic: Term) -> Source {
  claim if succeeds {
    result.origin == :mesh(mesh.pair, harmonic)
      and result.order.top * mesh.order.bottom == result.order.bottom * mesh.order.top * harmonic
  }

  order = mesh.order.scaled(harmonic, 1) else fail train.Problem.too_long(mesh.pair.name)
  Source { origin: :mesh(mesh.pair, harmonic), order }
}

fn harmonics_of_others(others: [Other]) -> List<Source> {
  claim lists_others(result, others) and result.size == others.sum(other => other.orders.size)

  var sources = List<Source>()
  for other in others {
    for index, order in other.orders {
      sources.push(Source { origin: :other(other.name, other.cycles, index + 1), order })
    }
  }

  sources
}

// Whether two tones at these orders would overlap in the spectrum.
pub fn is_too_close(a: Fraction, b: Fraction, window: Window) -> Bool {
  // They're less than 8 / window apart.
  claim result
    == (-8 * a.bottom * b.bottom
      < (a.top * b.bottom - b.top * a.bottom) * window
      < 8 * a.bottom * b.bottom)

  difference = i128(a.top) * b.bottom - i128(b.top) * a.bottom
  max(difference, -difference) * window < i128(a.bottom) * b.bottom * (2 * lobe_lines)
}

// Whether `order` is less than 8 / window from `top / bottom`.
spec fn is_beside(order: Fraction, top: Int, bottom: Int, window: Int) -> Bool {
  -8 * order.bottom * bottom
    < (order.top * bottom - top * order.bottom) * window
    < 8 * order.bottom * bottom
}

// Whether a track holds every shaft and every harmonic that's beside this order.
spec fn holds_all_beside(
  track: Track,
  order: Fraction,
  train: Train,
  others: [Other],
  harmonics: Int,
  window: Int,
) -> Bool {
  every shaft, speed in train.speeds {
    if is_beside(order, speed.top, speed.bottom, window) {
      track.sources.has(Source { origin: :shaft(shaft), order: speed })
    }
  }
    and every mesh in train.meshes {
      every harmonic in 1..=harmonics {
        if is_beside(order, mesh.order.top * harmonic, mesh.order.bottom, window) {
          has_harmonic(track.sources, mesh, harmonic)
        }
      }
    }
    and every other in others {
      every index, own in other.orders {
        if is_beside(order, own.top, own.bottom, window) {
          has_other_harmonic(track.sources, other, index + 1, own)
        }
      }
    }
}

// Whether each harmonic has a track, and no track leaves out what it could be taken for.
pub spec fn covers(
  tracks: [Track],
  train: Train,
  others: [Other],
  harmonics: Int,
  window: Int,
) -> Bool {
  every mesh in train.meshes {
    every harmonic in 1..=harmonics {
      any track in tracks { has_harmonic(track.sources, mesh, harmonic) }
    }
  }
    and every other in others {
      every index, order in other.orders {
        any track in tracks { has_other_harmonic(track.sources, other, index + 1, order) }
      }
    }
    and every track in tracks {
      every source in track.sources {
        holds_all_beside(track, source.order, train, others, harmonics, window)
      }
    }
}

pub fn of_train(
  train: Train,
  harmonics: Harmonics,
  window: Window,
  others: [Other] = [],
) -> List<Track> {
  claim if succeeds { covers(result, train, others, harmonics, window) }

  sources = sources_of(train, harmonics, others)
  tracks = group(sources, window)
  prove every track in tracks {
    every member in track.sources {
      holds_all_beside(track, member.order, train, others, harmonics, window)
    }
  } by {
    complete_track_holds_all(track, member, sources, train, others, harmonics, window)
  }

  tracks
}

proof fn complete_track_holds_all(
  track: Track,
  member: Source,
  sources: [Source],
  train: Train,
  others: [Other],
  harmonics: Harmonics,
  window: Window,
) {
  require lists_all(sources, train, others, harmonics),
    is_complete(track.sources, sources, window),
    track.sources.has(member)
  claim holds_all_beside(track, member.order, train, others, harmonics, window)

  prove every mesh in train.meshes {
    every harmonic in 1..=harmonics {
      every other in sources {
        if is_harmonic(other, mesh, harmonic)
            and is_beside(member.order, mesh.order.top * harmonic, mesh.order.bottom, window) {
          track.sources.has(other)
        }
      }
    }
  } by {
    beside_equal_order(
      member.order,
      other.order,
      mesh.order.top * harmonic,
      mesh.order.bottom,
      window,
    )
  }
}

// Closeness doesn't depend on whether a fraction is in lowest terms.
proof fn beside_equal_order(order: Fraction, other: Fraction, top: Int, bottom: Int, window: Int) {
  require bottom > 0,
    other.top * bottom == other.bottom * top,
    is_beside(order, top, bottom, window)
  claim is_beside(order, other.top, other.bottom, window)
}

// Makes a track for each harmonic, or for each group that's too close to resolve.
fn group(sources: [Source], window: Window) -> List<Track> {
  proved require is_rising(sources)

  // No harmonic is left out.
  claim every source in sources {
    if not source.is_shaft() {
      any track in result { track.sources.has(source) }
    }
  }

  // A track that names a source also names everything that's too close to it.
  claim every track in result { is_complete(track.sources, sources, window) }

  // And it holds no more than it has to.
  claim every track in result { is_chain_in(track.sources, sources, window) }

  // Closeness chains: if b overlaps both a and c, no part of the spectrum is a's or c's alone. So a
  // group ends only at a gap.
  var tracks = List<Track>(), first = 0
  for last, source in sources {
    // The group so far begins after a gap, and has none inside it.
    invariant 0 <= first <= last and is_split(sources, first, window)
    invariant if last < sources.size { is_chain(sources, first, last, window) }
    invariant every index in 0..first {
      sources[index].is_shaft() or any track in tracks { track.sources.has(sources[index]) }
    }

    if sources.get(last + 1) is some(next) and is_too_close(source.order, next.order, window) {
      continue
    }

    members = sources[first..last + 1]
    proof complete_between_splits(sources, first, last + 1, window)
    if members.any(member => not member.is_shaft()) { tracks.push(Track { sources: members }) }
    first = last + 1
  }

  tracks
}

spec fn is_complete(members: [Source], sources: [Source], window: Window) -> Bool {
  every member in members {
    every other in sources {
      if is_too_close(member.order, other.order, window) { members.has(other) }
    }
  }
}

// Whether each source from `first` to `last` is too close to the next.
spec fn is_chain(sources: [Source], first: Int, last: Int, window: Window) -> Bool {
  0 <= first <= last < sources.size and every at in first..last {
    is_too_close(sources[at].order, sources[at + 1].order, window)
  }
}

spec fn is_chain_in(members: [Source], sources: [Source], window: Window) -> Bool {
  any first in 0..sources.size {
    is_chain(sources, first, first + members.size - 1, window)
      and members == sources[first..first + members.size]
  }
}

// Whether this position is at either end of the sources, or in a gap between two of them.
spec fn is_split(sources: [Source], at: Int, window: Window) -> Bool {
  at <= 0
    or at >= sources.size
    or not is_too_close(sources[at - 1].order, sources[at].order, window)
}

proof fn complete_between_splits(sources: [Source], first: Int, end: Int, window: Window) {
  require is_rising(sources),
    0 <= first < end <= sources.size,
    is_split(sources, first, window),
    is_split(sources, end, window)
  claim is_complete(sources[first..end], sources, window)

  // The sources are in order, so whatever is beyond a gap is at least that far away.
  prove every inside in first..end {
    every below in 0..first {
      not is_too_close(sources[inside].order, sources[below].order, window)
    }
  } by {
    apart_across_gap(
      sources[below].order,
      sources[first - 1].order,
      sources[first].order,
      sources[inside].order,
      window,
    )
  }

  // The same goes for the gap above.
  prove every inside in first..end {
    every above in end..sources.size {
      not is_too_close(sources[inside].order, sources[above].order, window)
    }
  } by {
    apart_across_gap(
      sources[inside].order,
      sources[end - 1].order,
      sources[end].order,
      sources[above].order,
      window,
    )
  }
}

proof fn apart_across_gap(a: Fraction, b: Fraction, c: Fraction, d: Fraction, window: Window) {
  require is_at_most(a, b), is_at_most(b, c), is_at_most(c, d), not is_too_close(b, c, window)
  claim not is_too_close(a, d, window) and not is_too_close(d, a, window)
}

// Whether a chain of sources that are too close leads from a mesh to an other source.
pub spec fn has_mixed_chain(sources: [Source], window: Window) -> Bool {
  any mesh_at, mesh in sources {
    any other_at, other in sources {
      mesh.origin is :mesh(_, _)
        and other.origin is :other(_, _, _)
        and is_chain(sources, min(mesh_at, other_at), max(mesh_at, other_at), window)
    }
  }
}

// The shortest window at which none of this track's meshes shares a track with an other source, if
// there's one. A longer window only ever splits a track, so no source outside it matters.
pub fn Track.separating_window(self) -> Window? {
  claim every window: Window {
    has_mixed_chain(@sources, window) == (window < (result else 1_000_001))
  }

  var low = shortest_window, high = longest_window + 1
  while low < high {
    invariant shortest_window <= low <= high <= longest_window + 1
    invariant every window: Window {
      if window < low { has_mixed_chain(@sources, window) }
    }

    invariant every window: Window {
      if window >= high { not has_mixed_chain(@sources, window) }
    }

    middle = (low + high) / 2
    prove every window: Window {
      if window <= middle and has_mixed_chain(@sources, middle) {
        has_mixed_chain(@sources, window)
      }
    } by {
      shorter_mixes_too(@sources, window, middle)
    }

    if mixes(@sources, middle) { low = middle + 1 } else { high = middle }
  }

  Window.of(low)
}

fn mixes(sources: [Source], window: Window) -> Bool {
  proved require is_rising(sources)
  claim result == has_mixed_chain(sources, window)

  tracks = group(sources, window)
  prove every track in tracks {
    if track.is_mixed() { has_mixed_chain(sources, window) }
  } by {
    mixed_track_is_chain(track, sources, window)
  }

  prove every track in tracks {
    every first in 0..sources.size {
      every last in first..sources.size {
        if is_chain(sources, first, last, window) {
          track.sources.has(sources[first]) == track.sources.has(sources[last])
        }
      }
    }
  } by {
    chain_stays_together(track.sources, sources, first, last, window)
  }

  tracks.any(track => track.is_mixed())
}

proof fn mixed_track_is_chain(track: Track, sources: [Source], window: Window) {
  require track.is_mixed(), is_chain_in(track.sources, sources, window)
  claim has_mixed_chain(sources, window)
}

proof fn chain_stays_together(
  members: [Source],
  sources: [Source],
  first: Int,
  last: Int,
  window: Window,
) {
  require is_complete(members, sources, window), is_chain(sources, first, last, window)
  claim members.has(sources[first]) == members.has(sources[last])
  decreases last - first

  if first < last {
    chain_stays_together(members, sources, first, last - 1, window)
  }
}

proof fn shorter_mixes_too(sources: [Source], shorter: Window, longer: Window) {
  require shorter <= longer, has_mixed_chain(sources, longer)
  claim has_mixed_chain(sources, shorter)
}
