// What the player has achieved in each hall. It's saved in the browser.
import json { Json }

// A mark is kept once it has been earned, on any crossing.
pub data Marks { is_crossed: Bool = false, is_unbroken: Bool = false, has_cell: Bool = false }
Marks is Json

pub fn Marks.all(self) -> List<Bool> { [@is_crossed, @is_unbroken, @has_cell] }
pub fn Marks.count(self) -> Int { @all().count(is_earned => is_earned) }

// Halls are known by name, so that adding one won't shift what has been saved.
pub data Progress { halls: Map<Text, Marks> = Map() }
Progress is Json

pub fn Progress.marks(self, hall: Str) -> Marks { @halls.get(hall) else Marks {} }

pub fn Progress.record(edit self, hall: Str, earned: Marks) {
  // The hall has the marks that it had and those just earned, and no other hall's change.
  spec had = (old self).marks(hall)
  claim @marks(hall).is_crossed == (had.is_crossed or earned.is_crossed)
  claim @marks(hall).is_unbroken == (had.is_unbroken or earned.is_unbroken)
  claim @marks(hall).has_cell == (had.has_cell or earned.has_cell)
  claim every other: Text { other == hall or @marks(other) == (old self).marks(other) }

  before = @marks(hall)
  @halls[hall] = Marks {
    is_crossed: before.is_crossed or earned.is_crossed,
    is_unbroken: before.is_unbroken or earned.is_unbroken,
    has_cell: before.has_cell or earned.has_cell,
  }
}

test "a worse crossing takes no marks away" {
  var progress = Progress {}
  progress.record("A", Marks { is_crossed: true, is_unbroken: true })
  progress.record("A", Marks { is_crossed: true, has_cell: true })
  expect progress.marks("A").count() == 3 and progress.marks("B").count() == 0
}
