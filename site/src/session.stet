// The game that's being played, the loop that keeps it going, and what the player has achieved.
import storage
import ./camera { Camera }
import ./controls
import ./cues { cues_since, levels }
import ./factory { halls }
import ./game { Game, ticks_per_second }
import ./layout
import ./progress { Progress }
import ./sound

const tick_ms: F64 = 1000.0 / F64(ticks_per_second)

// A hidden tab gets no frames, so a longer gap than this isn't made up.
const longest_frame_ms = 100.0

live saved = storage.slot("progress", Progress {})
pub live progress = @saved.value

pub var hall_index = first_uncrossed_hall()
pub var game = Game(halls[@hall_index])
pub var shows_route = halls[@hall_index].shows_route
pub var is_paused = false

pub live forecast = @game.cart_forecast()
pub live would_bridge_fail = @forecast is some(outlook) and outlook.is_failure()

// The game would refuse a bridge that fails too, but only after working out the forecast again.
pub live can_skip = not @is_paused and not @would_bridge_fail and @game.can_skip()

// Only a long hall has one.
pub var camera = camera_for(@game)

// The picture is drawn from the index, and the chain moves in the game's hall.
tested claim @game.hall == halls[@hall_index]

fn first_uncrossed_hall() -> Int {
  halls.find_where(hall => not @progress.marks(hall.name).is_crossed) else 0
}

fn camera_for(game: Game) -> Camera? {
  if game.hall.is_long() { Camera(game, layout.view_width) } else { none }
}

task fit_camera_to_window {
  restart on layout.view_width

  @camera = camera_for(@game)
}

pub fn enter(index: Int) {
  if index != @hall_index { @shows_route = halls[index].shows_route }
  @hall_index = index
  take_up(Game(halls[index]))
}

pub fn start_over() { enter(@hall_index) }
pub fn go_back() { take_up(@game.gone_back()) }

fn take_up(take attempt: Game) {
  @game = attempt
  @camera = camera_for(@game)
  controls.start_afresh()
}

pub fn skip_crossing() {
  if not @can_skip { return }
  before = levels(@game)
  @game.skip_crossing()
  for cue in cues_since(before, @game) { sound.play(cue) }
}

pub fn toggle_route() { @shows_route = not @shows_route }

pub fn pause() {
  controls.hand_off()
  @is_paused = true
}

pub fn resume() { @is_paused = false }

task play {
  run while not @is_paused

  var last_frame = await Window.next_frame(), owed_ms = 0.0
  loop {
    now = await Window.next_frame()
    owed_ms += min(now - last_frame, longest_frame_ms)
    last_frame = now
    while owed_ms >= tick_ms {
      tick()
      owed_ms -= tick_ms
    }
  }
}

fn tick() {
  was_playing = @game.outcome == :playing
  input = controls.next_input(@game)
  before = levels(@game)
  @game.tick(input)
  if edit @camera is some(camera) {
    was_at = camera.left
    camera.follow(@game)
    controls.scroll(camera.left - was_at)
  }

  for cue in cues_since(before, @game) { sound.play(cue) }
  if was_playing and @game.outcome == :won { save_marks() }
}

fn save_marks() {
  (name, marks) = (@game.hall.name, @game.marks())
  @saved.change(it => it.record(name, marks))
}
