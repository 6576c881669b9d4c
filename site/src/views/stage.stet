// The picture of the hall. What moves has an <svg> of its own, so the rest is painted only once.
import ../controls
import ../factory { halls }
import ../hall { height, width }
import ../session
import ./backdrop { Backdrop, Embers }
import ./ground { Ground }
import ./props { Cell, Door }
import ./robots { Lights, Robots }
import ./wagon { Wagon }

pub view Stage() {
  <svg viewBox="0 0 {width} {height}" aria-hidden="true">
    <Backdrop hall={halls[session.hall_index]} seed={session.hall_index}/>
    <Ground hall={halls[session.hall_index]}/>
  </svg>
  <svg
    class="action"
    viewBox="0 0 {width} {height}"
    role="img"
    aria-label="The hall"
    on.pointerdown={controls.press(event)}
    on.pointermove={controls.point(event)}
    on.pointerup={controls.lift(event)}
    on.pointercancel={controls.lift(event)}
  >
    <defs><Lights/></defs>
    <Embers hall={halls[session.hall_index]}/>
    <Door hall={halls[session.hall_index]} is_open={session.game.cart.stage is :across(_)}/>
    if not session.game.has_cell { <Cell at={session.game.hall.cell}/> }
    <Robots body={session.game.body} gaze={controls.pointer}/>
    <Wagon cart={session.game.cart}/>
  </svg>
}
