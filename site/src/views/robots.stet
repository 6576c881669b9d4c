// The chain, with its clamps and its glowing joints.
import ../chain { Chain, Robot, joint_count }
import ../game { Game }
import ../vector { Vector, xy }

// A joint starts to glow at this percent of its limit.
const glow_from = 35

// How hot a joint looks, from 0 for cold to 1 at its limit.
pub fn heat(percent: Int) -> F64 {
  (F64(percent - glow_from) / F64(100 - glow_from)).clamp(0.0, 1.0)
}

// From yellow when it's barely warm to red at the limit.
pub fn heat_hue(percent: Int) -> Int { (56.0 * (1.0 - heat(percent))).to_int_clamped() }

pub fn placement(at: Vector, angle: F64 = 0.0) -> Text {
  "translate({at.x.to_fixed(1)} {at.y.to_fixed(1)}) rotate({angle.to_degrees().to_fixed(1)})"
}

pub fn line_through(points: [Vector]) -> Text {
  points.map(at => "{at.x.to_fixed(1)},{at.y.to_fixed(1)}").join(" ")
}

// `gaze` is what the head is looking at.
pub view Robots(game: Game, gaze: Vector?) {
  live chain = game.body.chain

  <g class="chain">
    <polyline class="spine" points={line_through(@chain.places())}/>
    for robot in @chain.robots key robot.number {
      if robot.footing == :clamped and @chain.grip(robot) is some(grip) {
        <Clamp from={robot.at} to={grip}/>
      }
    }
    for i, robot in @chain.robots key robot.number {
      <g
        class="robot {robot.footing.name}"
        transform={placement(robot.at, angle: @chain.heading(i))}
      >
        <path class="legs" d={legs(robot)}/>
        if i == 0 {
          <Head look={look_of(@chain, gaze)}/>
        } else {
          <Follower number={robot.number}/>
        }
      </g>
    }
    for joint in 0..joint_count {
      <JointPin
        at={@chain.joint_at(joint)}
        percent={game.shown_percent(joint)}
        is_broken={game.body.broken_joint() == joint}
      />
    }
  </g>
}

// The legs swing with the distance traveled, so they stop when the robot does.
fn legs(robot: Robot) -> Text {
  if robot.footing == :air { return "M -5 8 l -2 4 l 3 1 M 5 8 l -2 4 l 3 1" }
  swing = 3.5 * ((robot.at.x + robot.at.y) / 5.0).sin()
  "M -5 8 l {swing.to_fixed(1)} 6 h 2.5 M 4 8 l {(-swing).to_fixed(1)} 6 h 2.5"
}

// Where the head's pupil sits in its eye.
fn look_of(chain: Chain, gaze: Vector?) -> Vector {
  target = gaze else return xy(2.0, 0.0)
  (target - chain.head()).rotated(-chain.heading(0)).limited_to(2.6)
}

view Head(look: Vector) {
  <path class="lamp" d="M 12 -3 L 190 -52 Q 215 0 190 46 Z" fill="url(#lamplight)"/>
  <path class="antenna" d="M -4 -13 q -1 -8 -7 -12"/>
  <circle class="beacon" cx="-11" cy="-25" r="2.8"/>
  <path class="skull" d="M -12 -8 q 0 -6 6 -6 h 9 q 14 0 14 13 q 0 11 -11 11 h -13 q -5 0 -5 -5 z"/>
  <circle class="eyeball" cx="6" cy="-2.5" r="7"/>
  <circle class="pupil" cx={6.0 + look.x} cy={look.y - 2.5} r="3.4"/>
}

view Follower(number: Int) {
  <rect class="rack" x="-8" y="-15" width="16" height="5" rx="1.5"/>
  <rect class="shell" x="-11.5" y="-12" width="23" height="21" rx="6"/>
  <rect class="visor" x="-6.5" y="-9" width="15" height="7" rx="3.5"/>
  <path class="eyes" d="M -1 -6.3 v 1.6 M 4.6 -6.3 v 1.6"/>
  <text y="6.6">"{number}"</text>
}

view Clamp(from: Vector, to: Vector) {
  <g class="clamp" transform={placement(to, angle: (from - to).angle())}>
    <ellipse rx="13" ry="19" fill="url(#clamplight)"/>
    <path d="M 11 -5 L 4 -10 L -3 -8 M 11 5 L 4 10 L -3 8"/>
  </g>
}

view JointPin(at: Vector, percent: Int, is_broken: Bool) {
  live warmth = if is_broken { 1.0 } else { heat(percent) }
  live hue = if is_broken { 0 } else { heat_hue(percent) }

  <g class="joint" class.broken={is_broken} transform={placement(at)}>
    <circle class="glow" r="30" fill="url(#heat)" opacity={@warmth.sqrt().round_to(2)}/>
    <circle
      class="pin"
      r={4.2 + 1.8 * @warmth}
      fill={if @warmth > 0.0 { "hsl({@hue} 100% 62%)" } else { "#5d6b7a" }}
    />
  </g>
}

// The gradients that the chain is lit by.
pub view Lights() {
  <radialGradient id="heat">
    <stop offset="0" stop-color="#ffd27a"/>
    <stop offset="0.35" stop-color="#ff5a1f" stop-opacity="0.6"/>
    <stop offset="1" stop-color="#ff2d1f" stop-opacity="0"/>
  </radialGradient>
  <radialGradient id="clamplight">
    <stop offset="0" stop-color="#b8fbff" stop-opacity="0.9"/>
    <stop offset="1" stop-color="#2fd8ff" stop-opacity="0"/>
  </radialGradient>
  <linearGradient id="lamplight">
    <stop offset="0" stop-color="#fff3c4" stop-opacity="0.3"/>
    <stop offset="1" stop-color="#fff3c4" stop-opacity="0"/>
  </linearGradient>
}
