// The Bridge That Crawls: a game in which a chain of robots bridges the chasms of a ruined factory.
import icons { Icon }
import widgets/shortcuts { Command }
import widgets/tooltips
import ./controls
import ./hall { height, screen_width }
import ./layout
import ./session
import ./sound
import ./views/dashboard { Dashboard }
import ./views/help { Help }
import ./views/stage { Stage }
import ./views/topbar { TopBar }
import ./views/verdict { Verdict }

type Action = skip | restart | route | sound | help

const commands: List<Command<Action>> = [
  Command { id: Action.skip, label: "Skip the wait for the cart", keys: "s" },
  Command { id: Action.restart, label: "Go back to the checkpoint, or the start", keys: "r" },
  Command { id: Action.route, label: "Show a way across", keys: "h" },
  Command { id: Action.sound, label: "Turn the sound on or off", keys: "m" },
  Command { id: Action.help, label: "How to play", keys: "?" },
]

var listener = shortcuts.Listener()

fn run(action: Action) {
  match action {
    :skip => session.skip_crossing()
    :restart => session.go_back()
    :route => session.toggle_route()
    :sound => sound.toggle()
    :help => session.pause()
  }
}

fn key_down(event: KeyEvent) {
  sound.wake()

  // Shift doesn't make a different shortcut.
  command = @listener.press(KeyEvent { ..event, shift: false }, commands)
  id = command else return controls.key_down(event)
  if not event.repeat { run(id) }
}

view Page() {
  <main
    class="dark"
    style.--hall-height={height}
    style.--screen-width={screen_width}
    style.--view-width={layout.view_width}
    on.pointerdown={sound.wake()}
    on.keydown={key_down(event)}
    on.keyup={controls.key_up(event)}
  >
    <TopBar>
      <Tool label="Restart" keys="R" icon={icons.rotate_ccw} on.click={run(:restart)}/>
      <Tool
        label="Show a way"
        keys="H"
        icon={icons.route}
        aria-pressed={session.shows_route}
        on.click={run(:route)}
      />
      <Tool
        label={if sound.is_on { "Mute" } else { "Unmute" }}
        keys="M"
        icon={if sound.is_on { icons.volume_2 } else { icons.volume_x }}
        on.click={run(:sound)}
      />
      <Tool label="How to play" keys="?" icon={icons.circle_question_mark} on.click={run(:help)}/>
    </TopBar>
    <div class="room">
      <div class="stage"><Stage/></div>
      <Verdict/>
    </div>
    <Dashboard/>
    if session.is_paused {
      <Help on.close={session.resume()}><shortcuts.Sheet commands={commands}/></Help>
    }
    <tooltips.Tooltips/>
  </main>
}

view Tool(label: Str, keys: Str, icon: icons.Drawing, ...button) {
  <button class="ghost tool" aria-label={label} data-tip={label} data-tip-keys={keys} ...>
    <Icon name={icon}/>
    <span>{label}</span>
  </button>
}
