// The Bridge That Crawls: a game in which a chain of robots bridges the chasms of a ruined factory.
import ./controls
import ./views/dashboard { Dashboard }
import ./views/stage { Stage }

view Page() {
  <main class="dark" on.keydown={controls.key_down(event)} on.keyup={controls.key_up(event)}>
    <h1>"The Bridge That Crawls"</h1>
    <div class="stage"><Stage/></div>
    <Dashboard/>
  </main>
}
