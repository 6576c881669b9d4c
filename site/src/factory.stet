// The halls, in the order that they're met. Each one asks for something new.
import ./hall { Chasm, Depot, Hall, concrete, plate, steel }
import ./vector { Vector, xy }

pub const halls: List<Hall> = [
  Hall {
    name: "Loading Bay",
    chasms: [
      Chasm {
        brief: "Press and drag to lead the head across the gap, and make a bridge for the cart.",
        near_edge: xy(740.0, 520.0),
        far_edge: xy(890.0, 520.0),
        route: [xy(660.0, 505.0), xy(1000.0, 505.0)],
      },
    ],
    fixtures: [plate(620.0, 740.0, 520.0), plate(890.0, 1010.0, 520.0)],
    cart_weight: 60,
    cell: xy(1190.0, 370.0),
  },
  Hall {
    name: "Boiler Walk",
    chasms: [
      Chasm {
        brief: "Too far to reach unaided. Hold Space, or tap Clamp, to grip the blue steel.",
        near_edge: xy(720.0, 520.0),
        far_edge: xy(915.0, 520.0),
        route: [xy(660.0, 505.0), xy(1020.0, 505.0)],
      },
    ],
    fixtures: [
      plate(570.0, 720.0, 520.0),
      plate(915.0, 1065.0, 520.0),
      steel(1230.0, -40.0, 1262.0, 400.0),
    ],
    cart_weight: 90,
    cell: xy(1208.0, 130.0),
  },
  Hall {
    name: "Casting Floor",
    chasms: [
      Chasm {
        brief: "No straight line will reach. Clamp, draw a tall arch, and keep the pointer pressed.",
        near_edge: xy(710.0, 520.0),
        far_edge: xy(980.0, 520.0),
        route: arch(xy(680.0, 505.0), xy(1010.0, 505.0), 105.0) + [xy(1090.0, 505.0)],
      },
    ],
    fixtures: [plate(570.0, 710.0, 520.0), plate(980.0, 1120.0, 520.0)],
    cart_weight: 220,
    cell: xy(845.0, 310.0),
    shows_route: true,
  },
  Hall {
    name: "Pipe Gallery",
    chasms: [
      Chasm {
        brief: "There's no room for a tall arch under that slab. Brace on the column instead.",
        near_edge: xy(700.0, 520.0),
        far_edge: xy(1090.0, 520.0),
        route: arch(xy(680.0, 505.0), xy(870.0, 540.0), 20.0)
          + [xy(900.0, 540.0), xy(930.0, 540.0)]
          + arch(xy(945.0, 535.0), xy(1110.0, 505.0), 20.0)
          + [xy(1160.0, 505.0)],
      },
    ],
    fixtures: [
      plate(580.0, 700.0, 520.0),
      plate(1090.0, 1210.0, 520.0),
      steel(858.0, 555.0, 932.0, 2000.0),
      concrete(660.0, 335.0, 1130.0, 425.0),
    ],
    cart_weight: 160,
    cell: xy(838.0, 700.0),
  },
  Hall {
    name: "Broken Stair",
    chasms: [
      Chasm {
        brief: "The far side is a story up. Arch onto it, but not too steeply for the cart.",
        near_edge: xy(710.0, 580.0),
        far_edge: xy(960.0, 470.0),
        route: arch(xy(690.0, 565.0), xy(990.0, 455.0), 100.0) + [xy(1070.0, 455.0)],
      },
    ],
    fixtures: [
      plate(570.0, 710.0, 580.0),
      plate(980.0, 1100.0, 470.0),
      steel(960.0, 470.0, 980.0, 2000.0),
    ],
    cart_weight: 260,
    cell: xy(940.0, 680.0),
  },
  Hall {
    name: "Crane Hall",
    chasms: [
      Chasm {
        brief: "This bank is bare concrete, with nothing to clamp. Make for the hanging girder.",
        near_edge: xy(700.0, 440.0),
        far_edge: xy(1095.0, 550.0),
        route: arch(xy(685.0, 425.0), xy(900.0, 435.0), 58.0)
          + arch(xy(945.0, 435.0), xy(1115.0, 535.0), 40.0)
          + [xy(1165.0, 535.0)],
      },
    ],
    fixtures: [
      steel(885.0, 450.0, 955.0, 474.0),
      plate(1095.0, 1215.0, 550.0),
    ],
    cart_weight: 200,
    cell: xy(920.0, 190.0),
  },
  Hall {
    name: "The Furnace",
    chasms: [
      Chasm {
        brief: "The widest chasm and the heaviest cart. Only a full arch, clamped at both feet, will do.",
        near_edge: xy(710.0, 540.0),
        far_edge: xy(1040.0, 540.0),
        route: arch(xy(690.0, 525.0), xy(1060.0, 525.0), 115.0) + [xy(1130.0, 525.0)],
      },
    ],
    fixtures: [
      plate(590.0, 710.0, 540.0),
      plate(1040.0, 1180.0, 540.0),
      steel(640.0, 240.0, 1110.0, 264.0),
    ],
    cart_weight: 320,
    cell: xy(900.0, 286.0),
  },
  rolling_mill,
]

const rolling_mill = Hall {
  name: "Rolling Mill",
  width: 3800.0,
  chasms: [
    Chasm {
      brief: "Three chasms, and one cart. It's light for now, so clamp and make a low arch.",
      near_edge: xy(740.0, 520.0),
      far_edge: xy(980.0, 520.0),
      route: leap(xy(710.0, 505.0), xy(1010.0, 505.0), 60.0),
    },
    Chasm {
      brief: "A lit depot is a checkpoint. The second chasm is wider, and needs a tall arch.",
      near_edge: xy(1780.0, 520.0),
      far_edge: xy(2090.0, 520.0),
      route: leap(xy(1750.0, 505.0), xy(2120.0, 505.0), 100.0),
    },
    Chasm {
      brief: "The last chasm is no wider than the first, but the cart is three times as heavy.",
      near_edge: xy(2890.0, 520.0),
      far_edge: xy(3130.0, 520.0),
      route: leap(xy(2860.0, 505.0), xy(3160.0, 505.0), 80.0),
    },
  ],
  depots: [Depot { x: 1380.0, crate_weight: 100 }, Depot { x: 2490.0, crate_weight: 100 }],
  fixtures: [
    plate(600.0, 740.0, 520.0),
    plate(980.0, 1120.0, 520.0),
    plate(1640.0, 1780.0, 520.0),
    plate(2090.0, 2230.0, 520.0),
    plate(2750.0, 2890.0, 520.0),
    plate(3130.0, 3270.0, 520.0),
  ],
  cart_weight: 100,
  cell: xy(1935.0, 320.0),
}

const arch_pieces = 10

// Points along a parabola that rises above the line between its ends.
pub fn arch(from: Vector, to: Vector, rise: F64) -> List<Vector> {
  List.filled_by(arch_pieces + 1, i => {
    share = F64(i) / F64(arch_pieces)
    from.mix(to, share) - xy(0.0, 4.0 * rise * share * (1.0 - share))
  })
}

// An arch, with some floor before it and after it. A head that's only just starting skips the first
// points of a line, and those mustn't be the arch's.
pub fn leap(from: Vector, to: Vector, rise: F64) -> List<Vector> {
  run_up(from) + arch(from, to, rise) + [to + xy(60.0, 0.0)]
}

fn run_up(takeoff: Vector) -> List<Vector> { [takeoff - xy(24.0, 0.0), takeoff - xy(12.0, 0.0)] }
