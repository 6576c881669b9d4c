// The card that ends an attempt. It isn't modal, since the player is still holding keys when it
// appears, and will want to watch the cart fall.
import icons { Icon }
import ../factory { halls }
import ../game { Game, Loss }
import ../session

// The card has half faded in after this long, as in verdict.css.
const unseen_ms = 400

table title_of(loss: Loss) -> Str {
  :chain_fell    => "Into the melt"
  :chain_wedged  => "Wedged fast"
  :cart_thrown   => "The cart was thrown"
  :bridge_failed => "The bridge gave way"
  :bridge_tipped => "The bridge tipped over"
}

table lesson_of(loss: Loss) -> Str {
  :chain_fell    => "Keep some robots clamped to steel, and a fall can't drag the rest in."
  :chain_wedged  => "The chain came to rest in a shape that it can't hold."
  :cart_thrown   => "Don't lead the head while the cart is aboard."
  :bridge_failed => "Keep both ends clamped and arch higher, until “With the cart” is under 100%."
  :bridge_tipped => "A bridge needs a firm footing on both banks. Keep the clamps on until the cart is across."
}

pub view Verdict() {
  match session.game.outcome {
    :playing => {}
    :won => <Victory game={session.game}/>
    :lost(loss) => <Defeat loss={loss}/>
  }
}

view Defeat(loss: Loss) {
  <section class="verdict" role="alert">
    <h2>{title_of(loss)}</h2>
    <p>{lesson_of(loss)}</p>
    <div class="choices">
      if session.game.checkpoint > 0 {
        <Choice on.choose={session.start_over()}>"Start the hall over"</Choice>
      }
      <Choice class="primary" autofocus on.choose={session.go_back()}>"Try again"</Choice>
    </div>
  </section>
}

view Victory(game: Game) {
  live marks = game.marks()
  live next = session.hall_index + 1
  live is_all_crossed = halls.all(hall => session.progress.marks(hall.name).is_crossed)
  live total = halls.sum(hall => session.progress.marks(hall.name).count())

  <section class="verdict" role="alert">
    <h2>
      if @next == halls.size and @is_all_crossed {
        "Out of the factory!"
      } else {
        "{game.hall.name} crossed"
      }
    </h2>
    <ul>
      <Mark is_earned={@marks.is_crossed} icon={icons.package} earned="Cart delivered" missed=""/>
      <Mark
        is_earned={@marks.is_unbroken}
        icon={icons.link}
        earned="No joint gave way"
        missed="A joint gave way"
      />
      <Mark
        is_earned={@marks.has_cell}
        icon={icons.zap}
        earned="Cell fetched"
        missed="Cell left behind"
      />
    </ul>
    <p>
      "The joints held up to {game.peak_strain}% of their limit. You have {@total} of {3 * halls.size} marks."
    </p>
    <div class="choices">
      <Choice on.choose={session.start_over()}>"Cross it again"</Choice>
      <Choice class="primary" autofocus on.choose={session.enter(@next % halls.size)}>
        if @next < halls.size { "Next hall" } else { "Back to the first hall" }
      </Choice>
    </div>
  </section>
}

// A card's button, which takes no press that began before it could be seen. It isn't enough to let
// early presses through, since a finger's click goes to whatever is under it as it lifts. A click
// that a key makes always counts.
view Choice(on.choose, children: view(), ...button) {
  var seen_at: F64? = none
  var is_pressed = false

  task fade_in {
    drawn_at = await Window.next_frame()
    await sleep(Duration.from_ms(unseen_ms))
    @seen_at = drawn_at + F64(unseen_ms)
  }

  <button
    class.unseen={@seen_at is none}
    on.pointerdown={@is_pressed = @seen_at is some(time) and event.time_stamp >= time}
    on.click={if @is_pressed or event.click_count == 0 { on.choose() }}
    ...
  >
    children()
  </button>
}

view Mark(is_earned: Bool, icon: icons.Drawing, earned: Str, missed: Str) {
  <li class.earned={is_earned}>
    <Icon name={icon}/> if is_earned { {earned} } else { {missed} }
  </li>
}
