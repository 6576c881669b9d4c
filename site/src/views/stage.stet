// The picture of the hall. What moves has an <svg> of its own, so the rest is painted only once.
import ../controls
import ../factory { halls }
import ../game { Game }
import ../hall { height }
import ../layout
import ../session
import ./backdrop { Backdrop, Embers }
import ./ground { Ground }
import ./guides { Invitation, Leash, Route, Sparks, Warning }
import ./props { Cell, Dock, Door }
import ./robots { Lights, Robots }
import ./wagon { CartMarker, Wagon }

// A long hall is drawn whole, and slides behind the stage. An upright phone shows only part of a
// short hall too, and pans by --focus to keep the head in view.
pub view Stage() {
  live width = session.game.hall.width
  live focus = (focus_of(session.game) / @width).round_to(2)

  if session.camera is some(camera) {
    <div
      class="long-world"
      style.width="{100.0 * @width / camera.width}%"
      style.translate="{-100.0 * camera.left / @width}%"
    >
      <Layers/>
    </div>
    if session.game.outcome != :won and camera.side_of(session.game.cart.at.x) is some(side) {
      <CartMarker cart={session.game.cart} side={side}/>
    }
  } else {
    <div class="world" class.panning={layout.is_upright_phone} style.--focus={@focus}>
      <Layers/>
    </div>
  }
}

// Until the cart is across, the chasm matters as much as the head. After that, the way ahead does.
fn focus_of(game: Game) -> F64 {
  head_x = game.body.chain.head().x
  if game.cart.stage is :across(_) { return head_x + 100.0 }
  (head_x + game.chasm().near_edge.mix(game.chasm().far_edge, 0.5).x) / 2.0
}

view Layers() {
  live hall = halls[session.hall_index]
  live cart = session.game.cart

  // On a depot's bank, the chain passes in front of the cart.
  live is_set_back = @cart.chasm > 0 and @cart.stage is :waiting | :fetching(_)

  <svg viewBox="0 0 {@hall.width} {height}" aria-hidden="true">
    <Backdrop hall={@hall} seed={session.hall_index}/>
    <Ground hall={@hall}/>
  </svg>
  <svg
    class="action"
    viewBox="0 0 {@hall.width} {height}"
    role="img"
    aria-label="The hall"
    on.pointerdown={controls.press(event, @hall.width)}
    on.pointermove={controls.point(event, @hall.width)}
    on.pointerup={controls.lift(event)}
    on.pointercancel={controls.lift(event)}
  >
    <defs><Lights/></defs>
    for i, chasm in @hall.chasms key i { <Embers chasm={chasm}/> }
    <Door hall={@hall} is_open={@cart.stage is :across(_)}/>
    for i, depot in @hall.depots key i {
      <Dock
        depot={depot}
        floor={@hall.floor(i + 1)}
        has_crate={@cart.crates() <= i}
        is_lit={session.game.checkpoint > i}
      />
    }
    if not session.game.has_cell { <Cell at={session.game.hall.cell}/> }
    if session.shows_route { <Route chasm={@hall.chasms[@cart.chasm]}/> }
    if @is_set_back { <Wagon cart={@cart} starts_empty={true}/> }
    <Robots game={session.game} gaze={controls.pointer}/>
    if not @is_set_back { <Wagon cart={@cart} starts_empty={@hall.is_long()}/> }
    <Guides game={session.game}/>
  </svg>
}

view Guides(game: Game) {
  live chain = game.body.chain
  live is_untouched = @chain.head() == game.hall.arriving_chain().head()

  if game.body.broken_joint() is some(joint) { <Sparks chain={@chain} joint={joint}/> }
  if game.danger() is some(:overload(joint)) { <Warning chain={@chain} joint={joint}/> }
  if game.outcome == :playing and controls.drag is some(drag) {
    <Leash from={@chain.head()} stroke={drag.stroke}/>
  } else if session.hall_index == 0 and @is_untouched {
    <Invitation head={@chain.head()}/>
  }
}
