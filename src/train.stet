// The gear train: which shafts the gear pairs join, and how fast each one turns.
import csv
import ./fraction { Fraction, Term }

pub type Name = Text
  where not it.is_blank() and not it.chars.any(c => c.is_unsafe_to_print()),
    "must be a printable name"

// One row of the gear list. `driver` and `driven` are the shafts that carry the two gears.
pub data Pair { name: Name, driver: Name, driver_teeth: Term, driven: Name, driven_teeth: Term }

Pair is csv.Csv { name as "mesh" }

// `order` is how many teeth meet for each turn of the tachometer's shaft.
pub data Mesh { pair: Pair, order: Fraction }

pub data Train {
  tach_shaft: Text,
  speeds: Map<Text, Fraction>,  // Each shaft's turns for one turn of the tachometer's shaft.
  meshes: List<Mesh>,
}

pub type Problem =
  | no_meshes
  | repeated_mesh(Text)
  | same_shaft(Text)
  | unknown_shaft(Text)
  | not_connected(Text)
  | locked(Text)
  | too_long(Text)

pub Problem is Shown {
  fn text(self) -> Text {
    match self {
      :no_meshes => "no meshes are listed"
      :repeated_mesh(mesh) => "two meshes are named {mesh}"
      :same_shaft(mesh) => "both gears of {mesh} are on the same shaft"
      :unknown_shaft(shaft) => "no gear is on a shaft named {shaft}"
      :not_connected(mesh) => "{mesh} isn't connected to the tachometer's shaft"
      :locked(mesh) =>
        "{mesh} would lock the train, since other meshes give its shafts another ratio"
      :too_long(name) => "the exact fraction for {name} needs more than 15 digits"
    }
  }
}

// Reads a gear list. Unless `tach_shaft` is given, the tachometer is on the first row's driver.
pub fn parse(text: Str, tach_shaft: Text?) -> Train {
  pairs = csv.decode<Pair>(text, ',', csv.RecordOptions { trim_cells: true })
  first = pairs.first() else fail Problem.no_meshes
  var names = Set<Text>()
  for pair in pairs {
    if names.has(pair.name) { fail Problem.repeated_mesh(pair.name) }
    if pair.driver == pair.driven { fail Problem.same_shaft(pair.name) }
    names.add(pair.name)
  }

  solve(pairs, tach_shaft else first.driver)
}

// Whether a gear with this many teeth, on a shaft of this speed, meshes at exactly this order.
spec fn meshes_at(speed: Fraction?, teeth: Int, order: Fraction) -> Bool {
  speed is some(turns) and order.top * turns.bottom == order.bottom * turns.top * teeth
}

fn solve(pairs: [Pair], tach_shaft: Str) -> Train {
  claim if succeeds {
    result.speeds.get(tach_shaft) is some(speed) and speed.top == speed.bottom
  }

  claim if succeeds { result.meshes.map(mesh => mesh.pair) == pairs }
  claim if succeeds {
    every mesh in result.meshes {
      meshes_at(result.speeds.get(mesh.pair.driver), mesh.pair.driver_teeth, mesh.order)
        and meshes_at(result.speeds.get(mesh.pair.driven), mesh.pair.driven_teeth, mesh.order)
    }
  }

  if not pairs.any(pair => pair.driver == tach_shaft or pair.driven == tach_shaft) {
    fail Problem.unknown_shaft(tach_shaft)
  }

  speeds = shaft_speeds(pairs, tach_shaft)
  meshes = pairs.map(pair => Mesh { pair, order: mesh_order(pair, speeds) })
  Train { tach_shaft, speeds, meshes }
}

// Works outward from the tachometer, until no pair joins a known shaft to a new one.
fn shaft_speeds(pairs: [Pair], tach_shaft: Str) -> Map<Text, Fraction> {
  claim if succeeds { result.get(tach_shaft) == Fraction.one() }

  var speeds = Map<Text, Fraction>()
  speeds[tach_shaft] = Fraction.one()
  loop {
    invariant speeds.get(tach_shaft) == Fraction.one()

    known = speeds.size
    for pair in pairs {
      invariant speeds.get(tach_shaft) == Fraction.one()

      match (speeds.get(pair.driver), speeds.get(pair.driven)) {
        (some(speed), none) => speeds[pair.driven] =
          speed.scaled(pair.driver_teeth, pair.driven_teeth) else fail Problem.too_long(pair.driven)
        (none, some(speed)) => speeds[pair.driver] =
          speed.scaled(pair.driven_teeth, pair.driver_teeth) else fail Problem.too_long(pair.driver)
        else => {}
      }
    }

    if speeds.size == known { return speeds }
  }
}

// Both gears have to pass teeth at the same rate. They can disagree only if the pair closes a loop.
fn mesh_order(pair: Pair, speeds: Map<Text, Fraction>) -> Fraction {
  driver = speeds.get(pair.driver) else fail Problem.not_connected(pair.name)
  driven = speeds.get(pair.driven) else fail Problem.not_connected(pair.name)
  order = driver.scaled(pair.driver_teeth, 1) else fail Problem.too_long(pair.name)
  if driven.scaled(pair.driven_teeth, 1) != order { fail Problem.locked(pair.name) }
  order
}
