// How far apart neighboring robots are, and the nudges that keep them so.
import ./vector { Vector }

pub data Gaps { least: F64, most: F64 }

// No move may take a gap outside these.
pub const allowed = Gaps { least: 12.0, most: 40.0 }

// A chain that got that far couldn't move. So once a gap leaves `safe`, the robots are nudged
// toward `easy` until it's back, for up to `most_passes`.
pub const safe = Gaps { least: 16.0, most: 38.0 }
pub const easy = Gaps { least: 20.0, most: 35.0 }
pub const most_passes = 100

pub fn Gaps.are_kept_by(self, places: [Vector]) -> Bool {
  claim result
    == every i in 0..places.size - 1 { @least <= places[i].distance_to(places[i + 1]) <= @most }

  for i in 0..places.size - 1 {
    if not (@least <= places[i].distance_to(places[i + 1]) <= @most) { return false }
  }

  true
}

// Each nudge can spoil the one before it, so this and `open_bends` take several passes to work.
pub fn Gaps.nudge(self, edit places: [Vector]) {
  for i in 0..places.size - 1 {
    gap = places[i].distance_to(places[i + 1])
    if not (@least <= gap <= @most) { set_apart(edit places, i, i + 1, gap.clamp(@least, @most)) }
  }
}

// Nudges apart the robots on each side of any bend that's less than `width` across.
pub fn open_bends(edit places: [Vector], width: F64) {
  for i in 0..places.size - 2 {
    if places[i].distance_to(places[i + 2]) < width { set_apart(edit places, i, i + 2, width) }
  }
}

fn set_apart(edit places: [Vector], a: Int, b: Int, distance: F64) {
  gap = places[b] - places[a]
  nudge = (gap - gap.with_length(distance)) / 2.0
  places[a] = places[a] + nudge
  places[b] = places[b] - nudge
}
