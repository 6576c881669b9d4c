// The card that ends an attempt. It isn't modal, since the player is still holding keys when it
// appears, and will want to watch the cart fall.
import icons { Icon }
import ../factory { halls }
import ../game { Game, Loss }
import ../session

table title_of(loss: Loss) -> Str {
  :chain_fell    => "Into the melt"
  :chain_wedged  => "Wedged fast"
  :cart_thrown   => "The cart was thrown"
  :bridge_failed => "The bridge gave way"
  :bridge_tipped => "The bridge tipped over"
}

table lesson_of(loss: Loss) -> Str {
  :chain_fell    => "Keep some robots clamped to steel, and a fall can't drag the rest in."
  :chain_wedged  => "The chain came to rest in a shape that it can't hold."
  :cart_thrown   => "Don't lead the head while the cart is aboard."
  :bridge_failed => "Keep both ends clamped and arch higher, until “With the cart” is under 100%."
  :bridge_tipped => "A bridge needs a firm footing on both banks. Keep the clamps on until the cart is across."
}

pub view Verdict() {
  match session.game.outcome {
    :playing => {}
    :won => <Victory game={session.game}/>
    :lost(loss) => <Defeat loss={loss}/>
  }
}

view Defeat(loss: Loss) {
  <section class="verdict" role="alert">
    <h2>{title_of(loss)}</h2>
    <p>{lesson_of(loss)}</p>
    <div class="choices">
      if session.game.checkpoint > 0 {
        <button on.click={session.start_over()}>"Start the hall over"</button>
      }
      <button class="primary" autofocus on.click={session.go_back()}>"Try again"</button>
    </div>
  </section>
}

view Victory(game: Game) {
  live marks = game.marks()
  live next = session.hall_index + 1
  live is_all_crossed = halls.all(hall => session.progress.marks(hall.name).is_crossed)
  live total = halls.sum(hall => session.progress.marks(hall.name).count())

  <section class="verdict" role="alert">
    <h2>
      if @next == halls.size and @is_all_crossed {
        "Out of the factory!"
      } else {
        "{game.hall.name} crossed"
      }
    </h2>
    <ul>
      <Mark is_earned={@marks.is_crossed} icon={icons.package} earned="Cart delivered" missed=""/>
      <Mark
        is_earned={@marks.is_unbroken}
        icon={icons.link}
        earned="No joint gave way"
        missed="A joint gave way"
      />
      <Mark
        is_earned={@marks.has_cell}
        icon={icons.zap}
        earned="Cell fetched"
        missed="Cell left behind"
      />
    </ul>
    <p>
      "The joints held up to {game.peak_strain}% of their limit. You have {@total} of {3 * halls.size} marks."
    </p>
    <div class="choices">
      <button on.click={session.start_over()}>"Cross it again"</button>
      <button class="primary" autofocus on.click={session.enter(@next % halls.size)}>
        if @next < halls.size { "Next hall" } else { "Back to the first hall" }
      </button>
    </div>
  </section>
}

view Mark(is_earned: Bool, icon: icons.Drawing, earned: Str, missed: Str) {
  <li class.earned={is_earned}>
    <Icon name={icon}/> if is_earned { {earned} } else { {missed} }
  </li>
}
