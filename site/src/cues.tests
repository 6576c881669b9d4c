import ./factory { halls }
import ./game { Input }
import ./vector { xy }

fn heard(hall_index: Int, seconds: Int) -> List<Cue> {
  var game = Game(halls[hall_index]), cues = List<Cue>()
  for _ in 0..120 * seconds {
    before = levels(game)
    game.tick(Input { target: xy(1590.0, 505.0) })
    cues.extend(cues_since(before, game))
  }

  cues
}

expect heard(0, 20) == [:delivery, :win]
expect heard(2, 3) == [:creak, :snap]
