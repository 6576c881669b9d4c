// The Bridge That Crawls: a game in which a chain of robots bridges the chasms of a ruined factory.
import icons { Icon }
import widgets/shortcuts { Command }
import widgets/tooltips
import ./controls
import ./session
import ./views/dashboard { Dashboard }
import ./views/stage { Stage }
import ./views/topbar { TopBar }
import ./views/verdict { Verdict }

type Action = restart

const commands: List<Command<Action>> = [
  Command { id: Action.restart, label: "Start the hall again", keys: "r" },
]

var listener = shortcuts.Listener()

fn run(action: Action) {
  match action {
    :restart => session.restart()
  }
}

fn key_down(event: KeyEvent) {
  if @listener.press(event, commands) is some(id) { run(id) } else { controls.key_down(event) }
}

view Page() {
  <main class="dark" on.keydown={key_down(event)} on.keyup={controls.key_up(event)}>
    <TopBar>
      <button
        class="ghost"
        data-tip="Start the hall again"
        data-tip-keys="R"
        on.click={run(:restart)}
      >
        <Icon name={icons.rotate_ccw}/>
        "Restart"
      </button>
    </TopBar>
    <div class="stage">
      <Stage/>
      <Verdict/>
    </div>
    <Dashboard/>
    <tooltips.Tooltips/>
  </main>
}
