// The sources of vibration that the gear train predicts, and which of them can't be told apart.
import ./fraction { Fraction, Term }
import ./train { Pair, Train }

// How many revolutions each spectrum covers. A spectrum has this many lines to an order.
pub type Window = Int where 8 <= it <= 1_000_000

pub type Harmonics = Int where 1 <= it <= 100

// A pure tone spreads this many lines to either side of its order.
pub const lobe_lines = 4

pub type Origin = mesh(pair: Pair, harmonic: Int) | shaft(Text)
pub data Source { origin: Origin, order: Fraction }

// Sources that are measured as one, from the lowest order up. Nothing measures or names a source
// except through its track, and only this module can make one.
pub type Track { pub readonly sources: List<Source> } where sources.size > 0

pub fn Source.name(self) -> Text {
  match @origin {
    :mesh(pair, 1) => pair.name
    :mesh(pair, harmonic) => "{pair.name} x{harmonic}"
    :shaft(name) => "shaft {name}"
  }
}

pub fn Source.is_mesh(self) -> Bool { @origin is :mesh(_, _) }

pub fn Track.name(self) -> Text { @sources.map(source => source.name()).join(" + ") }
pub fn Track.lowest_order(self) -> F64 { @sources[0].order.to_float() }
pub fn Track.highest_order(self) -> F64 { @sources[@sources.size - 1].order.to_float() }

// Lists each harmonic of each mesh. The shafts are listed too, so that a slow mesh isn't blamed
// alone for what may be a shaft's unbalance.
pub fn sources_of(train: Train, harmonics: Harmonics) -> List<Source> {
  var sources = List<Source>()
  for mesh in train.meshes {
    for harmonic in 1..=harmonics { sources.push(harmonic_of(mesh, harmonic)) }
  }

  for shaft, speed in train.speeds { sources.push(Source { origin: :shaft(shaft), order: speed }) }
  sources.sort_with((a, b) => a.order.is_below(b.order))
  sources
}

fn harmonic_of(mesh: train.Mesh, harmonic: Term) -> Source {
  claim if succeeds {
    result.origin == :mesh(mesh.pair, harmonic)
      and result.order.top * mesh.order.bottom == result.order.bottom * mesh.order.top * harmonic
  }

  order = mesh.order.scaled(harmonic, 1) else fail train.Problem.too_long(mesh.pair.name)
  Source { origin: :mesh(mesh.pair, harmonic), order }
}

// Whether two tones at these orders would overlap in the spectrum.
pub fn is_too_close(a: Fraction, b: Fraction, window: Window) -> Bool {
  // They're less than 8 / window apart.
  claim result
    == (-8 * a.bottom * b.bottom
      < (a.top * b.bottom - b.top * a.bottom) * window
      < 8 * a.bottom * b.bottom)

  difference = i128(a.top) * b.bottom - i128(b.top) * a.bottom
  max(difference, -difference) * window < i128(a.bottom) * b.bottom * (2 * lobe_lines)
}

// Makes a track for each mesh source, or for each group that's too close to resolve. `sources`
// has to be sorted by order.
pub fn group(sources: [Source], window: Window) -> List<Track> {
  // No mesh is left out.
  claim every source in sources {
    if source.is_mesh() {
      any track in result { track.sources.has(source) }
    }
  }

  // A track that names a source also names everything that's too close to it.
  claim every track in result { is_complete(track.sources, sources, window) }

  var tracks = List<Track>()
  for source in sources {
    if source.is_mesh() and not tracks.any(track => track.sources.has(source)) {
      members = inseparable_from(source, sources, window)
      tracks.push(Track { sources: sources.filter(other => members.has(other)) })
    }
  }

  tracks
}

spec fn is_complete(members: [Source], sources: [Source], window: Window) -> Bool {
  every member in members {
    every other in sources {
      if is_too_close(member.order, other.order, window) { members.has(other) }
    }
  }
}

// Closeness chains: if b overlaps both a and c, no part of the spectrum is a's or c's alone.
fn inseparable_from(first: Source, sources: [Source], window: Window) -> List<Source> {
  claim result.has(first) and is_complete(result, sources, window)

  var members: List<Source> = [first]
  loop {
    next = sources.first_where(other => {
      not members.has(other)
        and members.any(member => is_too_close(member.order, other.order, window))
    }) else return members

    members.push(next)
  }
}
