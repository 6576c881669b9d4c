// What's worth a sound, found by comparing the game before and after a tick.
import ./game { Game }

// Each cue is one tone, which glides from one pitch to another. Times are in seconds.
pub table Cue | from: F64 | to: F64 | length: F64 | volume: F64 | is_harsh: Bool {
  clamp       | 900.0     | 240.0   | 0.05        | 0.08        | false
  creak       | 70.0      | 130.0   | 0.6         | 0.06        | true
  snap        | 700.0     | 40.0    | 0.35        | 0.14        | true
  cell        | 660.0     | 1760.0  | 0.25        | 0.14        | false
  delivery    | 523.0     | 784.0   | 0.4         | 0.14        | false
  win         | 392.0     | 1568.0  | 0.8         | 0.16        | false
  loss        | 220.0     | 55.0    | 0.9         | 0.18        | false
}

// A cue sounds whenever its level rises.
fn level_of(cue: Cue, game: Game) -> Int {
  match cue {
    :clamp => game.body.chain.clamp_count()
    :creak => Int(game.danger() is some(:overload(_) | :tipping | :throwing_cart))
    :snap => game.collapses
    :cell => Int(game.has_cell)
    :delivery => game.cart.crossings()
    :win => Int(game.outcome == :won)
    :loss => Int(game.outcome is :lost(_))
  }
}

pub fn levels(game: Game) -> List<Int> { Cue.all.map(cue => level_of(cue, game)) }

pub fn cues_since(before: [Int], game: Game) -> List<Cue> {
  Cue.all.filter(cue => level_of(cue, game) > before[Int(cue)])
}
