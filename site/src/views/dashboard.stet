// The bar under the hall: what to do next, how the joints are faring, Skip and the clamp switch.
import icons { Icon }
import ../advice { advice_for }
import ../chain { joint_count }
import ../controls
import ../game { Game }
import ../session
import ./robots { heat, heat_hue }

pub view Dashboard() {
  live advice = advice_for(session.game)
  live worst = session.game.body.worst_joint()
  live is_holding = session.game.body.is_holding()

  <footer>
    <p class="advice {@advice.tone.name}" role="status">{@advice.text}</p>
    <dl>
      <div class="joints">
        <dt>"Joints, tail to head"</dt>
        <dd><JointBars game={session.game}/></dd>
      </div>
      <div class="strain" class.hot={@is_holding and @worst.percent() > 80}>
        <dt>"Worst joint"</dt>
        <dd>
          if @is_holding { "{@worst.percent()}%" } else { "–" }
        </dd>
      </div>
      <div class="bracing">
        <dt>"Its bracing"</dt>
        <dd>
          if @is_holding { "×{@worst.bracing().to_fixed(1)}" } else { "–" }
        </dd>
      </div>
      <div class="forecast" class.hot={session.would_bridge_fail}>
        <dt>"With the cart"</dt>
        <dd>
          match session.forecast {
            some(:strain(percent)) => "{percent}%"
            some(:tips) => "Tips"
            none => "–"
          }
        </dd>
      </div>
    </dl>
    <div class="buttons">
      <SkipButton/>
      <ClampSwitch count={session.game.body.chain.clamp_count()}/>
    </div>
  </footer>
}

view JointBars(game: Game) {
  for joint in reverse 0..joint_count {
    percent = min(game.shown_percent(joint), 100)
    <span class="bar" class.broken={game.body.broken_joint() == joint}>
      <span
        class.warm={heat(percent) > 0.0}
        style.height="{percent}%"
        style.--hue={heat_hue(percent)}
      ></span>
    </span>
  }
}

// It isn't `disabled`, since it dims while it has the focus, and the keys have to go on working. It
// acts as it's pressed, since a second finger makes no click.
view SkipButton() {
  <button
    class="skip"
    aria-disabled={not session.can_skip}
    data-tip="Skip the wait for the cart"
    data-tip-keys="S"
    on.pointerdown={if event.button == 0 { session.skip_crossing() }}
    on.click={if event.click_count == 0 { session.skip_crossing() }}
  >
    <Icon name={icons.skip_forward}/>
    "Skip"
  </button>
}

view ClampSwitch(count: Int) {
  <button
    class="switch"
    aria-label="Clamp"
    aria-pressed={controls.is_clamping}
    on.pointerdown={if event.button == 0 { controls.flip_switch() }}
    on.click={if event.click_count == 0 { controls.flip_switch() }}
  >
    <Icon name={icons.magnet}/>
    <span>
      <strong>"Clamp"</strong>
      <small>
        if not controls.is_clamping {
          "Hold Space, or tap"
        } else if count == 0 {
          "No steel in reach"
        } else {
          "{count} holding"
        }
      </small>
    </span>
  </button>
}
