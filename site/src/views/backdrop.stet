// The ruin behind the action. None of it can be touched, so it's all kept dim. Each hall has its
// own light, and its own wreckage, which a seed makes the same on every visit. A long hall has a
// wing for each chasm, with a light and windows of its own.
import random
import ../hall { Chasm, Hall, height }

// The hue of the daylight as each hall begins, from a cold dawn to the glare of the furnace and on.
const daylight_hues = [190, 42, 22, 150, 215, 265, 6, 205, 330, 20]
const hue_per_wing = 55

const bay_width = 320
const bays_per_screen = 5

pub view Backdrop(hall: Hall, seed: Int) {
  live bays = hall.width.to_int_clamped().ceil_div(bay_width)
  live first_hue = daylight_hues[seed % daylight_hues.size]

  // Each wing after the first begins a little before its depot.
  live first_bays = [0] + hall.depots.map(depot => depot.x.to_int_clamped() / bay_width - 1)

  <g class="backdrop" style.--hue={@first_hue}>
    <Paints/>
    for wing, first_bay in @first_bays key wing {
      <g class="wing" style.--hue={@first_hue + wing * hue_per_wing}>
        <Daylight wing={wing}/>
        <rect
          x={first_bay * bay_width}
          width={hall.width}
          height={height}
          fill="url(#wall-{wing})"
        />
      </g>
    }
    <rect width={hall.width} height={height} fill="url(#bricks)"/>
    for bay in 0..@bays {
      wing = @first_bays.count(first_bay => first_bay <= bay) - 1
      <g
        transform="translate({bay * bay_width + bay_width / 2} 0)"
        style.--hue={@first_hue + wing * hue_per_wing}
      >
        <Bay seed={seed * bays_per_screen + bay} wing={wing}/>
      </g>
    }
    <path class="truss" d={truss(hall.width)}/>
    for i, chasm in hall.chasms key i { <Depths chasm={chasm}/> }
  </g>
}

view Daylight(wing: Int) {
  <defs>
    <linearGradient id="wall-{wing}" x2="0" y2="1">
      <stop class="shadow" offset="0"/>
      <stop class="haze" offset="0.5"/>
      <stop class="shadow" offset="0.95"/>
    </linearGradient>
    <linearGradient id="sky-{wing}" x2="0" y2="1">
      <stop class="day" offset="0" stop-opacity="0.25"/>
      <stop class="day" offset="1" stop-opacity="0.62"/>
    </linearGradient>
    <linearGradient id="shaft-{wing}" x2="0" y2="1">
      <stop class="day" offset="0" stop-opacity="0.15"/>
      <stop class="day" offset="1" stop-opacity="0"/>
    </linearGradient>
  </defs>
}

view Paints() {
  <defs>
    <linearGradient id="melt" x2="0" y2="1">
      <stop offset="0" stop-color="#07090d" stop-opacity="0"/>
      <stop offset="0.35" stop-color="#1c0a08" stop-opacity="0.9"/>
      <stop offset="0.8" stop-color="#8f2a10"/>
      <stop offset="1" stop-color="#ff8a2a"/>
    </linearGradient>
    <pattern id="bricks" width="56" height="36" patternUnits="userSpaceOnUse">
      <path class="pointing" d="M 0 17 h 56 M 0 35 h 56 M 12 0 v 17 M 40 17 v 18"/>
    </pattern>
  </defs>
}

// A number below `count` that's always the same for this seed and purpose.
fn pick(seed: Int, purpose: Int, count: Int) -> Int {
  var rng = random.stream(seed, purpose)
  rng.below(count)
}

// One bay of the far wall, centered on x = 0: a window, a pier, and something left to rust.
view Bay(seed: Int, wing: Int) {
  live drop = 70 + pick(seed, 0, 150)

  match wing % 3 {
    0 => <ArchedWindow seed={seed} wing={wing}/>
    1 => <Fan seed={seed} wing={wing}/>
    else => <Louvers wing={wing}/>
  }
  <path d="M -70 250 h 140 l 210 330 h -270 z" fill="url(#shaft-{wing})"/>
  <path class="pier" d="M 142 0 h 36 v {height} h -36 z M 134 262 h 52 v 14 h -52 z"/>
  <g class="wreck" transform="translate({pick(seed, 1, 80) - 40} 0)">
    match (seed + seed / bays_per_screen) % 4 {
      0 => <Boiler/>
      1 => <Gears/>
      2 => <Pipes/>
      else => <Press/>
    }
  </g>
  <g transform="translate({pick(seed, 2, 40) + 88} 56)">
    <path class="hoist" d="M 0 0 v {@drop}"/>
    <path class="hook" d="M 0 {@drop} v 10 a 9 9 0 1 1 -10 11"/>
  </g>
  <path class="ivy" d={ivy(seed)}/>
}

view ArchedWindow(seed: Int, wing: Int) {
  <path d="M -70 250 v -90 a 70 70 0 0 1 140 0 v 90 z" fill="url(#sky-{wing})"/>
  <path class="missing" d={missing_panes(seed)}/>
  <path
    class="frame"
    d="M -70 250 v -90 a 70 70 0 0 1 140 0 v 90 z M -35 100 v 150 M 0 90 v 160 M 35 100 v 150 M -62 130 h 124 M -70 160 h 140 M -70 190 h 140 M -70 220 h 140"
  />
}

view Fan(seed: Int, wing: Int) {
  <rect x="-70" y="110" width="140" height="140" fill="url(#sky-{wing})"/>
  <path class="frame" d="M -70 110 h 140 v 140 h -140 z M -66 180 a 66 66 0 1 1 0 1"/>
  for blade in 0..5 {
    <path
      class="blade"
      d="M -7 6 L -22 -56 q 22 -12 40 0 L 7 6 z"
      transform="translate(0 180) rotate({pick(seed, 3, 72) + blade * 72})"
    />
  }
}

view Louvers(wing: Int) {
  <path d="M -70 250 v -120 l 70 -46 l 70 46 v 120 z" fill="url(#sky-{wing})"/>
  <path class="frame" d="M -70 250 v -120 l 70 -46 l 70 46 v 120 z M 0 84 v 166"/>
  for slat in 0..6 {
    <rect class="blade" x="-70" y={130 + slat * 20} width="140" height="9"/>
  }
}

fn missing_panes(seed: Int) -> Text {
  panes = List.filled_by(4, i => {
    (x, y) = (pick(seed, 10 + i, 4) * 35 - 70, pick(seed, 20 + i, 3) * 30 + 160)
    "M {x} {y} h 35 v {8 + pick(seed, 30 + i, 22)} l -13 -7 l -9 9 L {x} {y + 22} z"
  })

  panes.join(" ")
}

fn ivy(seed: Int) -> Text {
  strands = List.filled_by(4, i => {
    "M {pick(seed, 40 + i, 60) - 150} 56"
      + " q 7 9 0 18 q -7 9 0 18".repeat(1 + pick(seed, 50 + i, 4))
  })

  strands.join(" ")
}

fn truss(width: F64) -> Text {
  "M 0 6 H {width} M 0 56 H {width} M 0 56"
    + " l 40 -50 l 40 50".repeat(width.to_int_clamped().ceil_div(80))
}

view Boiler() {
  <path d="M -74 760 V 400 q 0 -48 74 -48 t 74 48 V 760 z M 22 360 V 290 h -8 v -12 h 42 v 12 h -8 V 370 z"/>
  <path
    class="trim"
    d="M -74 410 h 148 M -74 480 h 148 M -18 445 a 18 18 0 1 1 0 1 M 0 445 l 9 -10"
  />
}

view Gears() {
  <circle class="teeth" cx="-24" cy="440" r="88"/>
  <circle cx="-24" cy="440" r="84"/>
  <circle class="teeth" cx="88" cy="372" r="36"/>
  <circle cx="88" cy="372" r="32"/>
  <path d="M -70 760 L -40 440 h 32 L 22 760 z"/>
  <path
    class="trim"
    d="M -84 440 a 60 60 0 1 1 0 1 h 120 M -24 380 v 120 M 78 372 a 10 10 0 1 1 0 1"
  />
}

view Pipes() {
  <path
    class="pipe"
    d="M -80 760 V 400 q 0 -40 40 -40 H 30 M -24 760 V 460 q 0 -34 34 -34 H 60 q 34 0 34 34 V 760"
  />
  <path d="M 26 340 h 12 v 40 h -12 z M -100 440 h 40 v 12 h -40 z M 74 480 h 40 v 12 h -40 z"/>
  <path class="trim" d="M 20 426 a 15 15 0 1 1 0 1 h 30 M 35 411 v 30"/>
}

view Press() {
  <path d="M -84 760 V 350 l 16 -18 H 50 l 34 30 V 760 H 56 V 392 H -56 V 760 z M -12 390 h 24 v 40 h 28 v 26 h -80 v -26 h 28 z"/>
  <path class="trim" d="M -60 362 h 30 M -16 362 h 30 M 28 362 h 22"/>
}

// The glow from below, and the torn bars that stick out of each bank.
view Depths(chasm: Chasm) {
  live near = chasm.near_edge
  live far = chasm.far_edge
  live top = max(@near.y, @far.y) - 30.0

  <rect x={@near.x} y={@top} width={@far.x - @near.x} height={height - @top} fill="url(#melt)"/>
  <path
    class="rebar"
    d="M {@near.x} {@near.y + 52.0} q 16 0 22 14 m -22 40 q 10 2 15 -8 M {@far.x} {@far.y + 66.0} q -14 0 -19 16 m 19 44 l -17 5"
  />
}

pub view Embers(chasm: Chasm) {
  for i in 0..9 {
    <circle
      class="ember"
      cx={chasm.near_edge.mix(chasm.far_edge, F64(i * 4 % 9 + 1) / 10.0).x}
      cy={height}
      r={1.5 + F64(i % 3) * 0.6}
      style.animation-delay="{-i * 530}ms"
    />
  }
}
