// Marks over the hall that aren't part of it: where the head is being led, and what's about to
// break.
import ../chain { Chain }
import ../hall { Chasm }
import ../stroke { Stroke }
import ../vector { Vector }
import ./robots { line_through, placement }

pub view Leash(from: Vector, stroke: Stroke) {
  <polyline class="leash" points={line_through([from] + stroke.points + [stroke.pointer])}/>
  <circle class="target" r="9" transform={placement(stroke.pointer)}/>
}

pub view Route(chasm: Chasm) {
  <polyline class="route" points={line_through(chasm.route)}/>
}

// A ring around the head, for a player who hasn't yet moved it.
pub view Invitation(head: Vector) {
  <g class="invitation" transform={placement(head)}>
    <circle r="30"/>
    <text y="-52">"Drag from here →"</text>
  </g>
}

pub view Warning(chain: Chain, joint: Size) {
  <g class="warning" transform={placement(chain.joint_at(joint))}><circle r="22"/></g>
}

pub view Sparks(chain: Chain, joint: Size) {
  <g class="sparks" transform={placement(chain.joint_at(joint))}>
    for i in 0..12 {
      <g transform="rotate({i * 137}) scale({0.6 + F64(i % 4) * 0.25})"><path d="M 0 0 h 12"/></g>
    }
  </g>
}
