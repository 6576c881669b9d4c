// The solid parts of a hall: concrete, which can only be stood on, and steel, which can be clamped.
import ../hall { Hall, height }
import ../terrain { Solid }

pub view Ground(hall: Hall) {
  <defs>
    <pattern id="blocks" width="180" height="120" patternUnits="userSpaceOnUse">
      <path class="mortar" d="M 0 59 h 180 M 0 119 h 180 M 40 0 v 59 M 130 59 v 60"/>
      <path class="mortar" d="M 92 59 l 7 -14 l -5 -9 l 8 -12 M 20 119 l 9 -16 l 12 -5"/>
      <path class="pits" d="M 14 22 h 1 M 150 34 h 2 M 70 88 h 1 M 162 96 h 1 M 104 102 h 2"/>
    </pattern>
    <linearGradient id="depth" gradientUnits="userSpaceOnUse" x1="0" y1="430" x2="0" y2={height}>
      <stop offset="0" stop-color="#07090d" stop-opacity="0"/>
      <stop offset="1" stop-color="#07090d" stop-opacity="0.85"/>
    </linearGradient>
  </defs>
  for i, solid in hall.fixtures key i {
    if is_hanging(hall, solid) { <Cables girder={solid}/> }
  }
  for i, solid in hall.solids() key i {
    match solid.material {
      :concrete => <Concrete solid={solid}/>
      :steel => <Steel solid={solid}/>
    }
  }
}

// A piece that's clear of the roof, the melt and the banks has to hang from something.
fn is_hanging(hall: Hall, solid: Solid) -> Bool {
  is_over_chasm = hall.chasms.any(chasm => {
    solid.left < chasm.far_edge.x and solid.right > chasm.near_edge.x
  })

  is_over_chasm and solid.top > 0.0 and solid.bottom < height
}

view Cables(girder: Solid) {
  <path
    class="cables"
    d="M {girder.left + 10.0} 56 V {girder.top} M {girder.right - 10.0} 56 V {girder.top}"
  />
}

fn outline(solid: Solid) -> Text {
  "M {solid.left} {solid.top} H {solid.right} V {solid.bottom} H {solid.left} Z"
}

view Concrete(solid: Solid) {
  <path class="concrete" d={outline(solid)}/>
  <path fill="url(#blocks)" d={outline(solid)}/>
  <path class="tread" d="M {solid.left} {solid.top + 2.5} H {solid.right}"/>
  <path fill="url(#depth)" d={outline(solid)}/>
}

view Steel(solid: Solid) {
  live inner = Solid {
    ..solid,
    left: solid.left + 9.0,
    top: solid.top + 10.0,
    right: solid.right - 9.0,
    bottom: solid.bottom - 10.0,
  }

  <path class="steel" d={outline(solid)}/>
  <path class="rivets" d={rivet_lines(@inner)}/>
}

// Rivets run the long way, along both sides of a piece that's wide enough.
fn rivet_lines(inner: Solid) -> Text {
  Solid { left, top, right, bottom, .. } = inner
  if right - left > bottom - top { return "M {left} {(top + bottom) / 2.0} H {right}" }
  if right - left < 20.0 { return "M {(left + right) / 2.0} {top} V {bottom}" }
  "M {left} {top} V {bottom} M {right} {top} V {bottom}"
}
