// How far apart neighboring robots are, and the nudges that keep them so. Every limit on their
// spacing is in this file.
import ./chain { link_length }
import ./vector { Vector }

pub data Gaps { least: F64, most: F64 }

// This is the promise, and the only limit that's proved. A step, or a tick of a fall, isn't taken
// if it would put a gap outside it.
pub const promised_gaps = Gaps { least: 12.0, most: 40.0 }

// A chain that lay right at those limits could have every move refused, and be stuck for good. The
// other limits keep it well inside them. A gap needs mending once it leaves `tolerated_gaps`, and
// is then nudged toward `eased_gaps`.
const tolerated_gaps = Gaps { least: 16.0, most: 38.0 }
const eased_gaps = Gaps { least: 20.0, most: 35.0 }
const most_mending_passes = 100

// A limp chain's links are pulled to their own length.
const limp_gaps = Gaps { least: link_length, most: link_length }

// How tightly a falling chain can fold, measured across two links.
const tightest_limp_bend = 46.0
const tightest_stiff_bend = 34.0

// An end of the chain never steers nearer to its neighbor than this, so it can't fold on itself.
pub const tightest_link = 20.0

pub fn Gaps.are_kept_by(self, places: [Vector]) -> Bool {
  claim result
    == every i in 0..places.size - 1 { @least <= places[i].distance_to(places[i + 1]) <= @most }

  for i in 0..places.size - 1 {
    if not (@least <= places[i].distance_to(places[i + 1]) <= @most) { return false }
  }

  true
}

// Nudges the robots until their gaps are tolerable, or gives up. A nudge can push one where it
// can't go, so `confine` then says where each really ends up, given its index and its place.
pub fn mend(edit places: [Vector], confine: fn(Int, Vector) -> Vector) {
  // A robot that `confine` pins to its place stays there.
  claim every i, start in old places {
    if every place: Vector { identical(confine(i, place), start) } { identical(places[i], start) }
  }

  for _ in 0..most_mending_passes {
    if tolerated_gaps.are_kept_by(places) { return }
    eased_gaps.nudge(edit places)
    for i in 0..places.size { places[i] = confine(i, places[i]) }
  }
}

// Each nudge can spoil the one before it, so these two take several passes to work.
pub fn ease_stiff_chain(edit places: [Vector]) {
  open_bends(edit places, tightest_stiff_bend)
  eased_gaps.nudge(edit places)
}

pub fn ease_limp_chain(edit places: [Vector]) {
  open_bends(edit places, tightest_limp_bend)
  limp_gaps.nudge(edit places)
}

fn Gaps.nudge(self, edit places: [Vector]) {
  for i in 0..places.size - 1 {
    gap = places[i].distance_to(places[i + 1])
    if not (@least <= gap <= @most) { set_apart(edit places, i, i + 1, gap.clamp(@least, @most)) }
  }
}

// Nudges apart the robots on each side of any bend that's less than `width` across.
fn open_bends(edit places: [Vector], width: F64) {
  for i in 0..places.size - 2 {
    if places[i].distance_to(places[i + 2]) < width { set_apart(edit places, i, i + 2, width) }
  }
}

fn set_apart(edit places: [Vector], a: Int, b: Int, distance: F64) {
  gap = places[b] - places[a]
  nudge = (gap - gap.with_length(distance)) / 2.0
  places[a] = places[a] + nudge
  places[b] = places[b] - nudge
}
