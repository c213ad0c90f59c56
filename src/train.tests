import ./bench { gear_list }

const two_stages = gear_list("first,input,23,counter,41\nsecond, counter, 19, output, 37\n")

fn speeds_of(train: Train) -> List<Text> { train.speeds.map((shaft, speed) => "{shaft} {speed}") }
fn orders_of(train: Train) -> List<Text> { train.meshes.map(mesh => "{mesh.order}") }

test "ratios and orders follow the tooth counts" {
  train = parse(two_stages, none)
  expect speeds_of(train) == ["input 1", "counter 23/41", "output 437/1517"]
  expect orders_of(train) == ["23", "437/41"]
}

test "the tachometer can be on any shaft" {
  train = parse(two_stages, "output")
  expect speeds_of(train) == ["output 1", "counter 37/19", "input 1517/437"]
  expect orders_of(train) == ["1517/19", "37"]
}

test "twin countershafts make a loop that turns" {
  train =
    parse(gear_list("a,in,20,left,40\nb,in,20,right,40\nc,left,15,out,45\nd,right,15,out,45"), none)
  expect orders_of(train) == ["20", "20", "15/2", "15/2"]
}

test "a list that isn't one working train is refused" {
  expect parse(gear_list(""), none) fails Problem.no_meshes
  expect parse(two_stages, "axle") fails Problem.unknown_shaft("axle")
  expect parse(two_stages + "first,output,9,axle,9", none) fails Problem.repeated_mesh("first")
  expect parse(two_stages + "third,output,9,output,9", none) fails Problem.same_shaft("third")
  expect parse(two_stages + "third,pump,9,fan,9", none) fails Problem.not_connected("third")
  expect parse(two_stages + "third,input,9,output,9", none) fails Problem.locked("third")
  expect parse(gear_list("a,in,0,out,9"), none) fails csv.RecordError { line: 2, .. }
  expect parse(gear_list(" ,in,9,out,9"), none) fails csv.RecordError { line: 2, .. }
  expect parse(
    gear_list("a,in,999999999,mid,1\nb,mid,999999999,out,1"),
    none,
  ) fails Problem.too_long("out")
}

type Teeth = Int where 1 <= it <= 150
type Stages = List<(Teeth, Teeth)> where 1 <= it.size <= 6

test "every chain turns at the product of its ratios" (stages: Stages, is_listed_backward: Bool) {
  var rows = List<Text>(), top = 1, bottom = 1
  for index, (driver, driven) in stages {
    rows.push("m{index},s{index},{driver},s{index + 1},{driven}")
    top *= driver
    bottom *= driven
  }

  if is_listed_backward { rows.reverse() }
  last = parse(gear_list(rows.join("\n")), "s0").speeds["s{stages.size}"]
  expect (last.top, last.bottom) == (top / top.gcd(bottom), bottom / top.gcd(bottom))
}

test "a chain whose fractions fit in 15 digits isn't refused for what cancels" {
  rows = "a,in,51239,x,60013\nb,x,70001,y,80021\nc,y,90001,out,99991"
  expect orders_of(parse(gear_list(rows), none))[2] == "{51239 * 70001 * 90001}/{60013 * 80021}"
}
