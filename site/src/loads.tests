// A level row of 10 kg robots, 30 apart. In the sketch, # has a footing and - is in the air.
fn row(sketch: Str) -> List<Mass> {
  List.filled_by(sketch.size, i => {
    Mass { x: 30 * i, y: 0, weight: 10, footing: if sketch[i] == '#' { :standing } else { :air } }
  })
}

fn totals(masses: [Mass]) -> List<Int> {
  List.filled_by(masses.size - 1, joint => load_on(masses, joint).total)
}

test "an overhang loads the joint at its root the most" {
  // At the root, three robots are 15, 45 and 75 out, and each also pulls by 4.
  expect totals(row("---##")) == [190, 680, 1470, 0]
  expect totals(row("##---")) == [0, 1470, 680, 190]
  expect load_on(row("---##"), 2).weight == 30
}

test "a span loads its middle the most" {
  // Each footing pushes up with 20 kg, so the middle bends by 20 * 75 - 10 * 45 - 10 * 15 = 900.
  expect totals(row("#----#")) == [460, 910, 1060, 910, 460]
}

test "a prop takes over the load from the joints behind it" {
  expect totals(row("--#--#"))[4] < totals(row("-----#"))[4] / 10
}

test "a chain that hangs straight down bears only the pull of its weight" {
  hanging = row("#---").map(mass => Mass { ..mass, x: 0, y: mass.x })
  expect totals(hanging) == [120, 80, 40]
}

test "a robot that leans back offsets one that leans out" {
  var masses = row("#---")
  (masses[1].x, masses[2].x, masses[3].x) = (0, -20, 20)
  expect load_on(masses, 0).total == 120
}

// The claim about leverage leaves this case out.
test "a span that doubles back still bears the robots that are beyond its footings" {
  // The two robots at 60 have leverages of 5, 15, 20 and 10, and the one at 30 has 0, 15, 30
  // and 15.
  var masses = row("#---#")
  (masses[3].x, masses[4].x) = (60, 30)
  expect totals(masses) == [220, 570, 820, 470]
}

test "a falling chain bears nothing" { expect totals(row("----")) == [0, 0, 0] }

type Robots = Int where 1 <= it <= 18

test "a span bends as a textbook beam does" (in_air: Robots, extra: u8, under: u8) {
  var masses = row("#" + "-".repeat(in_air) + "#")
  masses[1 + Int(under) % in_air].weight += extra
  width = 30.0 * F64(in_air + 1)
  airborne = masses.filter(mass => mass.footing == :air)
  push = airborne.sum(mass => F64(mass.weight) * (width - F64(mass.x)) / width)
  for joint in 0..=in_air {
    x = 30 * joint + 15
    bending = push * F64(x) - airborne.sum(mass => F64(mass.weight * max(x - mass.x, 0)))
    load = load_on(masses, joint)
    expect load.weight == 10 * in_air + Int(extra)

    // Each leverage is rounded, by no more than a half.
    expect F64(load.total - load.weight * pull).is_near(bending, F64(load.weight) / 2.0 + 0.001)
  }
}
