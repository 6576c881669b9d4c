import ./vector { xy }

fn at(x: Int, y: Int) -> Mass { Mass { x, y, weight: 10, footing: :air } }

fn rise_through(masses: [Mass]) -> Int {
  rise_of(masses, Stretch { first: 0, last: masses.size - 1 })
}

test rise_through {
  [at(0, 0), at(30, -25), at(60, -10), at(90, 0)] => 25
  [at(0, 0), at(30, 25), at(60, 0)]               => 0
  [at(0, 0), at(30, -200), at(60, 0)]             => 80
  [at(0, 0), at(0, -50), at(80, -60)]             => 40
  [at(0, 0), at(20, -20), at(0, 0)]               => 0
}

test "the rise is what plain geometry gives, rounded down" (points: [(i8, i8); 5]) {
  places = points.map(((x, y)) => xy(F64(x), F64(y)))
  chord = (places[4] - places[0]).with_length(1.0)
  rightward = if chord.x < 0.0 { chord * -1.0 } else { chord }
  heights = places.map(place => (place - places[0]).cross(rightward))
  exact = (heights.max() else 0.0).clamp(0.0, 80.0)
  rise = F64(rise_through(points.map(((x, y)) => at(x, y))))
  expect rise - 1e-9 <= exact < rise + 1.0
}
