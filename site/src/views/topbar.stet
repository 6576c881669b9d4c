// The bar over the hall: where you are, and the way to every other hall.
import ../factory { halls }
import ../session

pub view TopBar(children: view()) {
  live current = halls[session.hall_index]

  <header>
    <hgroup>
      <h1>"The Bridge That Crawls"</h1>
      <p>
        "Hall {session.hall_index + 1} · {@current.name}"
        if @current.is_long() {
          " · "
          <span class="chasm">"Chasm {session.game.cart.chasm + 1} of {@current.chasms.size}"</span>
        }
      </p>
    </hgroup>
    <nav aria-label="Halls">
      for index, hall in halls key index {
        marks = session.progress.marks(hall.name)
        <button
          class="plain"
          aria-label="{hall.name}, {marks.count()} of 3 marks"
          aria-current={if index == session.hall_index { some("step") } else { none }}
          data-tip={hall.name}
          on.click={session.enter(index)}
        >
          "{index + 1}"
          <span class="pips">
            for i, is_earned in marks.all() key i { <span class.earned={is_earned}></span> }
          </span>
        </button>
      }
    </nav>
    <div class="tools">children()</div>
  </header>
}
