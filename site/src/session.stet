// The game that's being played, and the loop that keeps it going.
import ./controls
import ./factory { halls }
import ./game { Game, ticks_per_second }

const tick_ms: F64 = 1000.0 / F64(ticks_per_second)

// A hidden tab gets no frames, so a longer gap than this isn't made up.
const longest_frame_ms = 100.0

pub var hall_index = 0
pub var game = Game(halls[0])

task play {
  var last_frame = await Window.next_frame(), owed_ms = 0.0
  loop {
    now = await Window.next_frame()
    owed_ms += min(now - last_frame, longest_frame_ms)
    last_frame = now
    while owed_ms >= tick_ms {
      @game.tick(controls.input(@game.body.chain.head()))
      owed_ms -= tick_ms
    }
  }
}
