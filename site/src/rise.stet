// How high a stretch of the chain arches. It's in whole numbers, so that the claims are exact.
import ./loads { Mass, Stretch }

const tallest_useful_rise = 80

// How far a robot is above the straight line between two others, times the length of that line.
spec fn above(mass: Mass, first: Mass, last: Mass) -> Int {
  (left, right) = if first.x <= last.x { (first, last) } else { (last, first) }
  (left.y - mass.y) * (right.x - left.x) - (mass.x - left.x) * (left.y - right.y)
}

spec fn square_between(a: Mass, b: Mass) -> Int {
  claim result >= 0

  (b.x - a.x) * (b.x - a.x) + (b.y - a.y) * (b.y - a.y)
}

// Whether `bow` over the root of `square` is at least `height`.
spec fn reaches(bow: Int, square: Int, height: Int) -> Bool {
  opaque

  bow > 0 and bow * bow >= height * height * square
}

// Whether some robot of the stretch is at least this far above the line between its ends.
spec fn rises_by(masses: [Mass], stretch: Stretch, height: Int) -> Bool {
  require stretch.first < stretch.last < masses.size

  (first, last) = (masses[stretch.first], masses[stretch.last])
  any i in stretch.first..stretch.last {
    reaches(above(masses[i], first, last), square_between(first, last), height)
  }
}

// How far a stretch bows above the straight line between its ends, as far as that's of any use.
pub fn rise_of(masses: [Mass], stretch: Stretch) -> Int {
  require stretch.first < stretch.last < masses.size
  claim 0 <= result <= 80
  claim result == 0 or rises_by(masses, stretch, result)
  claim result == 80 or not rises_by(masses, stretch, result + 1)

  (first, last) = (masses[stretch.first], masses[stretch.last])
  (across, down) = (last.x - first.x, last.y - first.y)
  var bow = 0
  for i in stretch.first..stretch.last {
    invariant every done in stretch.first..i { above(masses[done], first, last) <= bow }
    invariant bow == 0 or any done in stretch.first..i { above(masses[done], first, last) == bow }

    cross = (masses[i].x - first.x) * down - (masses[i].y - first.y) * across
    upward = if across < 0 { -cross } else { cross }
    bow = max(bow, upward)
  }

  if bow == 0 { return 0 }
  square = across * across + down * down
  rise = height_of(bow, square)
  proof reaches_more(bow, bow, square, rise, min(rise, 80))
  prove every i in stretch.first..stretch.last {
    not reaches(above(masses[i], first, last), square, rise + 1)
  }

  min(rise, tallest_useful_rise)
}

fn height_of(bow: Int, square: Int) -> Int {
  require bow > 0, square > 0
  claim result >= 0 and reaches(bow, square, result) and not reaches(bow, square, result + 1)

  (bow * bow / square).isqrt()
}

proof fn reaches_more(bow: Int, higher_bow: Int, square: Int, height: Int, lower: Int) {
  require square >= 0, bow <= higher_bow, 0 <= lower <= height
  claim if reaches(bow, square, height) { reaches(higher_bow, square, lower) }
}

// Lifting robots never lowers the rise of a stretch whose ends stay where they are.
pub proof fn rises_no_less(low: [Mass], high: [Mass], stretch: Stretch) {
  require stretch.first < stretch.last < low.size, high.size == low.size
  require every i, mass in low { high[i].x == mass.x and high[i].y <= mass.y }
  require high[stretch.first].y == low[stretch.first].y, high[stretch.last].y == low[stretch.last].y
  claim rise_of(high, stretch) >= rise_of(low, stretch)

  spec (first, last) = (low[stretch.first], low[stretch.last])
  spec (high_first, high_last) = (high[stretch.first], high[stretch.last])
  spec (before, after) = (rise_of(low, stretch), rise_of(high, stretch))
  spec square = square_between(first, last)
  prove every i in stretch.first..stretch.last {
    if after < before and reaches(above(low[i], first, last), square, before) {
      reaches(above(high[i], high_first, high_last), square, after + 1)
    }
  } by {
    spec (bow, higher_bow) = (above(low[i], first, last), above(high[i], high_first, high_last))
    lifting_adds(low[i], high[i], first, last)
    reaches_more(bow, higher_bow, square, before, after + 1)
  }
}

proof fn lifting_adds(mass: Mass, lifted: Mass, first: Mass, last: Mass) {
  require lifted.x == mass.x, lifted.y <= mass.y
  claim above(lifted, first, last) >= above(mass, first, last)

  // It gains the lift times the width of the stretch.
  spec gain = (mass.y - lifted.y) * (last.x - first.x).abs()
  prove above(lifted, first, last) == above(mass, first, last) + gain by { cases first.x <= last.x }
}
