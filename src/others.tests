import ./bench { gear_list, source_list }

const head = "head,input,24,counter,41"

// Reads these rows with `--harmonics 2`.
fn listed(rows: Str, tach_shaft: Text? = none) -> List<Other> {
  parse(source_list(rows), train.parse(gear_list(head), tach_shaft), 2)
}

fn described(other: Other) -> Text {
  "{other.name}, {other.cycles}: {other.orders.map(order => "{order}").join(" ")}"
}

test "each row has its own harmonics, or else the option's" {
  expect listed("engine,input,6/4,3\nbearing, counter, 5.42, \n").map(other => described(other))
    == [
      "engine, 3/2 per turn of input: 3/2 3 9/2",
      "bearing, 271/50 per turn of counter: 3252/1025 6504/1025",
    ]
  expect listed("engine,input,1,100")[0].orders.size == 100
  expect listed("").is_empty()
}

test "an order is counted in turns of the tachometer's shaft" {
  expect described(listed("pump,input,12,1", "counter")[0]) == "pump, 12 per turn of input: 41/2"
}

test "a name that's blank, unprintable, repeated or a mesh's is refused" {
  expect listed(each(" ", "a\tb", "\"a\nb\"") + ",input,3,1") fails csv.RecordError {
    column: "source",
    line: 2,
    ..,
  }

  expect listed("pump,input,3,1\npump,counter,4,1") fails Problem.repeated("pump")
  expect listed("head,input,3,1") fails Problem.named_as_mesh("head")
}

test "a list is refused exactly if two of the names that would be printed are the same" {
  names = [
    "pump", "pump x2", "pump x3", "fan", "head x1", "head x2", "head x3", "shaft counter", "input",
  ]
  (first, second) = (each(names), each(names))
  gears = train.parse(gear_list("{head}\nfan x2,counter,16,output,29"), none)
  printed: List<Text> = [
    "head",
    "head x2",
    "fan x2",
    "fan x2 x2",
    "shaft input",
    "shaft counter",
    "shaft output",
    first,
    "{first} x2",
    second,
  ]

  rows = "{first},input,3,\n{second},input,5,1"
  listed = parse(source_list(rows), gears, 2) catch Problem(_) { [] }
  expect listed.is_empty() == (Set.of(printed).size < printed.size)
}

test "an unknown shaft is refused" {
  expect listed("pump,pto,11,3") fails Problem.unknown_shaft("pump", "pto")
}

test "a bad number is refused" {
  per_turn = each("", "0", "-3", "3/0", "many")
  expect listed("pump,input,{per_turn},3") fails Problem.bad_number("pump", per_turn)
  expect listed("pump,input,3," + each("0", "101", "1.5", "all")) fails csv.RecordError {
    column: "harmonics",
    line: 2,
    ..,
  }
}

test "an order that's too long is refused, even if only a higher harmonic's is" {
  expect listed("pump,input,600000000000000,1").size == 1
  row = each("input,600000000000000,2", "counter,600000000000000,1", "input,0.3333333333333333,1")
  expect listed("pump,{row}") fails Problem.too_long("pump")
}
