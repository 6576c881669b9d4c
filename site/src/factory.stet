// The seven halls, in the order that they're met. Each one asks for something new.
import ./hall { Hall, concrete, plate, steel }
import ./vector { Vector, xy }

pub const halls: List<Hall> = [
  Hall {
    name: "Loading Bay",
    brief: "Press and drag to lead the head across the gap, and make a bridge for the cart.",
    near_edge: xy(740.0, 520.0),
    far_edge: xy(890.0, 520.0),
    fixtures: [plate(620.0, 740.0, 520.0), plate(890.0, 1010.0, 520.0)],
    cart_weight: 60,
    cell: xy(1190.0, 370.0),
    route: [xy(660.0, 505.0), xy(1000.0, 505.0)],
  },
  Hall {
    name: "Boiler Walk",
    brief: "Too far to reach unaided. Hold Space to clamp to the blue steel, and keep holding.",
    near_edge: xy(720.0, 520.0),
    far_edge: xy(915.0, 520.0),
    fixtures: [
      plate(570.0, 720.0, 520.0),
      plate(915.0, 1065.0, 520.0),
      steel(1230.0, -40.0, 1262.0, 400.0),
    ],
    cart_weight: 90,
    cell: xy(1208.0, 130.0),
    route: [xy(660.0, 505.0), xy(1020.0, 505.0)],
  },
  Hall {
    name: "Casting Floor",
    brief: "No straight line will reach. Clamp, rear up, and come down in an arch.",
    near_edge: xy(710.0, 520.0),
    far_edge: xy(980.0, 520.0),
    fixtures: [plate(570.0, 710.0, 520.0), plate(980.0, 1120.0, 520.0)],
    cart_weight: 220,
    cell: xy(845.0, 310.0),
    route: arch(xy(680.0, 505.0), xy(1010.0, 505.0), 105.0) + [xy(1090.0, 505.0)],
  },
  Hall {
    name: "Pipe Gallery",
    brief: "There's no room for an arch under that roof. Brace on the column instead.",
    near_edge: xy(700.0, 520.0),
    far_edge: xy(1090.0, 520.0),
    fixtures: [
      plate(580.0, 700.0, 520.0),
      plate(1090.0, 1210.0, 520.0),
      steel(858.0, 555.0, 932.0, 2000.0),
      concrete(640.0, -40.0, 1150.0, 425.0),
    ],
    cart_weight: 160,
    cell: xy(838.0, 700.0),
    route: arch(xy(680.0, 505.0), xy(870.0, 540.0), 20.0)
      + [xy(900.0, 540.0), xy(930.0, 540.0)]
      + arch(xy(945.0, 535.0), xy(1110.0, 505.0), 20.0)
      + [xy(1160.0, 505.0)],
  },
  Hall {
    name: "Broken Stair",
    brief: "The far side is a story up. Arch onto it, but not too steeply for the cart.",
    near_edge: xy(710.0, 580.0),
    far_edge: xy(960.0, 470.0),
    fixtures: [
      plate(570.0, 710.0, 580.0),
      plate(960.0, 1100.0, 470.0),
      steel(960.0, 490.0, 980.0, 2000.0),
    ],
    cart_weight: 260,
    cell: xy(940.0, 680.0),
    route: arch(xy(690.0, 565.0), xy(990.0, 455.0), 100.0) + [xy(1070.0, 455.0)],
  },
  Hall {
    name: "Crane Hall",
    brief: "This bank is bare concrete, with nothing to clamp. Make for the hanging girder.",
    near_edge: xy(700.0, 440.0),
    far_edge: xy(1130.0, 560.0),
    fixtures: [
      steel(895.0, 450.0, 965.0, 474.0),
      plate(1130.0, 1250.0, 560.0),
    ],
    cart_weight: 200,
    cell: xy(930.0, 190.0),
    route: arch(xy(685.0, 425.0), xy(910.0, 435.0), 62.0)
      + arch(xy(955.0, 435.0), xy(1150.0, 545.0), 50.0)
      + [xy(1200.0, 545.0)],
  },
  Hall {
    name: "The Furnace",
    brief: "The widest chasm and the heaviest cart. Only a full arch, clamped at both feet, will do.",
    near_edge: xy(710.0, 540.0),
    far_edge: xy(1040.0, 540.0),
    fixtures: [
      plate(590.0, 710.0, 540.0),
      plate(1040.0, 1180.0, 540.0),
      steel(640.0, 240.0, 1110.0, 264.0),
    ],
    cart_weight: 320,
    cell: xy(900.0, 286.0),
    route: arch(xy(690.0, 525.0), xy(1060.0, 525.0), 115.0) + [xy(1130.0, 525.0)],
  },
]

const arch_pieces = 10

// Points along a parabola that rises above the line between its ends.
pub fn arch(from: Vector, to: Vector, rise: F64) -> List<Vector> {
  List.filled_by(arch_pieces + 1, i => {
    share = F64(i) / F64(arch_pieces)
    from.mix(to, share) - xy(0.0, 4.0 * rise * share * (1.0 - share))
  })
}
