import ./factory { halls }
import ./game { Input }
import ./hall { Hall }
import ./helpers/scenes { long_hall }
import ./vector { xy }

fn heard(hall: Hall, seconds: Int) -> List<Cue> {
  var game = Game(hall), cues = List<Cue>()
  for _ in 0..120 * seconds {
    before = levels(game)
    game.tick(Input { target: xy(hall.width - 10.0, 505.0) })
    cues.extend(cues_since(before, game))
  }

  cues
}

expect heard(halls[0], 20) == [:delivery, :win]
expect heard(halls[2], 3) == [:creak, :snap]
expect heard(long_hall, 60) == [:delivery, :delivery, :delivery, :win]
