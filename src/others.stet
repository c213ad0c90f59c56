// The sources of vibration that turn with a shaft but aren't gears, such as the engine and the
// pump.
import csv
import ./fraction { Fraction }
import ./tracks { Harmonics, Origin }
import ./train { Name, Train }

data Row { name: Name, shaft: Name, per_turn: Text, harmonics: Harmonics? }

Row is csv.Csv { name as "source" }

pub data Cycles { per_turn: Fraction, shaft: Name }

pub Cycles is Shown {
  fn text(self) -> Text { "{@per_turn} per turn of {@shaft}" }
}

// `orders` has the order of each harmonic, from the first up.
pub data Other { name: Name, cycles: Cycles, orders: List<Fraction> }

pub type Problem =
  | repeated(Text)
  | named_as_mesh(Text)
  | name_taken(Text)
  | unknown_shaft(name: Text, shaft: Text)
  | bad_number(name: Text, per_turn: Text)
  | too_long(Text)

pub Problem is Shown {
  fn text(self) -> Text {
    match self {
      :repeated(name) => "two sources are named {name}"
      :named_as_mesh(name) => "{name} is already the name of a mesh"
      :name_taken(name) => "{name} is already the name of a shaft or a harmonic"
      :unknown_shaft(name, shaft) => "{name} is on {shaft}, which isn't a shaft in the gear list"
      :bad_number(name, per_turn) => "the per_turn of {name} must be a positive whole number, fraction or decimal, and not \"{per_turn}\""
      :too_long(name) => "the exact fraction for {name} needs more than 15 digits"
    }
  }
}

// Whether each harmonic's order is exactly its multiple of `per_turn` times the shaft's speed.
pub spec fn is_exact(other: Other, train: Train) -> Bool {
  train.speeds.get(other.cycles.shaft) is some(speed) and every index, order in other.orders {
    order.top * speed.bottom * other.cycles.per_turn.bottom
      == order.bottom * speed.top * other.cycles.per_turn.top * (index + 1)
  }
}

// Reads a list of other sources. `harmonics` is for the rows that don't give their own.
pub fn parse(text: Str, train: Train, harmonics: Harmonics) -> List<Other> {
  claim if succeeds {
    every other in result { is_exact(other, train) }
  }

  rows = csv.decode<Row>(text, ',', csv.RecordOptions { trim_cells: true })
  var names = Set<Text>()
  for row in rows {
    if names.has(row.name) { fail Problem.repeated(row.name) }
    if train.meshes.any(mesh => mesh.pair.name == row.name) { fail Problem.named_as_mesh(row.name) }
    names.add(row.name)
  }

  listed = rows.map(row => other_of(row, train, harmonics))
  if taken_name(listed, train, harmonics) is some(name) { fail Problem.name_taken(name) }
  listed
}

// A name that would be printed both for a harmonic of one of these sources and for something else.
fn taken_name(listed: [Other], train: Train, harmonics: Harmonics) -> Text? {
  var printed = Set.of(train.speeds.map((shaft, _) => Origin.shaft(shaft).printed_name()))
  for mesh in train.meshes {
    for harmonic in 1..=harmonics { printed.add(Origin.mesh(mesh.pair, harmonic).printed_name()) }
  }

  for other in listed {
    for harmonic in 1..=other.orders.size {
      name = Origin.other(other.name, other.cycles, harmonic).printed_name()
      if printed.has(name) { return name }
      printed.add(name)
    }
  }

  none
}

fn other_of(row: Row, train: Train, harmonics: Harmonics) -> Other {
  claim if succeeds {
    is_exact(result, train) and result.orders.size == (row.harmonics else harmonics)
  }

  speed = train.speeds.get(row.shaft) else fail Problem.unknown_shaft(row.name, row.shaft)
  per_turn = fraction.parse(row.per_turn) catch e {
    fail match e {
      :not_a_number => Problem.bad_number(row.name, row.per_turn)
      :too_long => Problem.too_long(row.name)
    }
  }

  first = speed.scaled(per_turn.top, per_turn.bottom) else fail Problem.too_long(row.name)
  var orders = List<Fraction>()
  for harmonic in 1..=(row.harmonics else harmonics) {
    orders.push(first.scaled(harmonic, 1) else fail Problem.too_long(row.name))
  }

  Other { name: row.name, cycles: Cycles { per_turn, shaft: row.shaft }, orders }
}
