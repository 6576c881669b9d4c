// How to play. The game is paused while this is open.
import widgets/dialog

pub view Help(on.close, children: view()) {
  <dialog.Dialog aria-label="How to play" on.close={on.close()}>
    <h2>"How to play"</h2>
    <p>"Twenty robots, one body. Bridge each chasm for the supply cart, then follow it out."</p>
    <ul>
      <li>
        <strong>"Lead."</strong>
        " Drag a line, and the chain crawls along it until you let go. The arrow keys work too. Press on the chain behind the head to back up."
      </li>
      <li>
        <strong>"Clamp."</strong>
        " Hold Space, or tap Clamp, and every robot that touches blue steel grips it. Clamps brace the joints, stop the chain from tipping, and let it climb."
      </li>
      <li>
        <strong>"Curve."</strong>
        " Joints glow as they near their limit. An arch can bear almost six times what a straight line can, and anything that you rest on takes its share."
      </li>
      <li>
        <strong>"Hold still."</strong>
        " The cart sets out once there's a bridge and it has stopped moving. The joints bear its weight too. If they can take it, press S, or tap Skip, to put it across at once."
      </li>
      <li>
        <strong>"Depots."</strong>
        " From hall 8 on there are several chasms. Between them the cart stops at a depot for a crate, which makes it heavier."
      </li>
      <li>
        <strong>"Checkpoints."</strong>
        " A depot's lamp lights once the cart has loaded and the whole chain is across. Restart then takes you back there. A joint that gave way still counts, and the cell is only kept if you had it when the lamp lit."
      </li>
    </ul>
    <p>
      "Each hall has three marks: deliver the cart, let no joint give way, and fetch the green cell."
    </p>
    children()
    <footer>
      // A key that's still down from before the help opened mustn't press this.
      <button
        class="primary"
        autofocus
        on.keydown={if event.repeat and event.key is " " | "Enter" { event.prevent_default() }}
        on.click={on.close()}
      >
        "Back to the factory"
      </button>
    </footer>
  </dialog.Dialog>
}
