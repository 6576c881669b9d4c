// The halls, in the order that they're met. Each one asks for something new.
import ./hall { Chasm, Depot, Hall, concrete, plate, steel }
import ./vector { Vector, xy }

pub const halls: List<Hall> = [
  Hall {
    name: "Loading Bay",
    chasms: [
      Chasm {
        brief: "Press and drag to lead the head across the gap, and make a bridge for the cart.",
        near_edge: xy(740.0, 520.0),
        far_edge: xy(890.0, 520.0),
        route: [xy(660.0, 505.0), xy(1000.0, 505.0)],
      },
    ],
    fixtures: [plate(620.0, 740.0, 520.0), plate(890.0, 1010.0, 520.0)],
    cart_weight: 60,
    cell: xy(1190.0, 370.0),
  },
  Hall {
    name: "Boiler Walk",
    chasms: [
      Chasm {
        brief: "Too far to reach unaided. Hold Space, or tap Clamp, to grip the blue steel.",
        near_edge: xy(720.0, 520.0),
        far_edge: xy(915.0, 520.0),
        route: [xy(660.0, 505.0), xy(1020.0, 505.0)],
      },
    ],
    fixtures: [
      plate(570.0, 720.0, 520.0),
      plate(915.0, 1065.0, 520.0),
      steel(1230.0, -40.0, 1262.0, 400.0),
    ],
    cart_weight: 90,
    cell: xy(1208.0, 130.0),
  },
  Hall {
    name: "Casting Floor",
    chasms: [
      Chasm {
        brief: "No straight line will reach. Clamp, draw a tall arch, and keep the pointer pressed.",
        near_edge: xy(710.0, 520.0),
        far_edge: xy(980.0, 520.0),
        route: arch(xy(680.0, 505.0), xy(1010.0, 505.0), 105.0) + [xy(1090.0, 505.0)],
      },
    ],
    fixtures: [plate(570.0, 710.0, 520.0), plate(980.0, 1120.0, 520.0)],
    cart_weight: 220,
    cell: xy(845.0, 310.0),
    shows_route: true,
  },
  Hall {
    name: "Pipe Gallery",
    chasms: [
      Chasm {
        brief: "There's no room for a tall arch under that slab. Brace on the column instead.",
        near_edge: xy(700.0, 520.0),
        far_edge: xy(1090.0, 520.0),
        route: arch(xy(680.0, 505.0), xy(870.0, 540.0), 20.0)
          + [xy(900.0, 540.0), xy(930.0, 540.0)]
          + arch(xy(945.0, 535.0), xy(1110.0, 505.0), 20.0)
          + [xy(1160.0, 505.0)],
      },
    ],
    fixtures: [
      plate(580.0, 700.0, 520.0),
      plate(1090.0, 1210.0, 520.0),
      steel(858.0, 555.0, 932.0, 2000.0),
      concrete(660.0, 335.0, 1130.0, 425.0),
    ],
    cart_weight: 160,
    cell: xy(838.0, 700.0),
  },
  Hall {
    name: "Broken Stair",
    chasms: [
      Chasm {
        brief: "The far side is a story up. Arch onto it, but not too steeply for the cart.",
        near_edge: xy(710.0, 580.0),
        far_edge: xy(960.0, 470.0),
        route: arch(xy(690.0, 565.0), xy(990.0, 455.0), 100.0) + [xy(1070.0, 455.0)],
      },
    ],
    fixtures: [
      plate(570.0, 710.0, 580.0),
      plate(980.0, 1100.0, 470.0),
      steel(960.0, 470.0, 980.0, 2000.0),
    ],
    cart_weight: 260,
    cell: xy(940.0, 680.0),
  },
  Hall {
    name: "Crane Hall",
    chasms: [
      Chasm {
        brief: "This bank is bare concrete, with nothing to clamp. Make for the hanging girder.",
        near_edge: xy(700.0, 440.0),
        far_edge: xy(1095.0, 550.0),
        route: arch(xy(685.0, 425.0), xy(900.0, 435.0), 58.0)
          + arch(xy(945.0, 435.0), xy(1115.0, 535.0), 40.0)
          + [xy(1165.0, 535.0)],
      },
    ],
    fixtures: [
      steel(885.0, 450.0, 955.0, 474.0),
      plate(1095.0, 1215.0, 550.0),
    ],
    cart_weight: 200,
    cell: xy(920.0, 190.0),
  },
  Hall {
    name: "The Furnace",
    chasms: [
      Chasm {
        brief: "The widest chasm and the heaviest cart. Only a full arch, clamped at both feet, will do.",
        near_edge: xy(710.0, 540.0),
        far_edge: xy(1040.0, 540.0),
        route: arch(xy(690.0, 525.0), xy(1060.0, 525.0), 115.0) + [xy(1130.0, 525.0)],
      },
    ],
    fixtures: [
      plate(590.0, 710.0, 540.0),
      plate(1040.0, 1180.0, 540.0),
      steel(640.0, 240.0, 1110.0, 264.0),
    ],
    cart_weight: 320,
    cell: xy(900.0, 286.0),
  },
  rolling_mill,
  drop_forge,
  slag_works,
]

const rolling_mill = Hall {
  name: "Rolling Mill",
  width: 3800.0,
  chasms: [
    Chasm {
      brief: "Three chasms, and one cart. It's light for now, so clamp and make a low arch.",
      near_edge: xy(740.0, 520.0),
      far_edge: xy(980.0, 520.0),
      route: leap(xy(710.0, 505.0), xy(1010.0, 505.0), 60.0),
    },
    Chasm {
      brief: "A lit depot is a checkpoint. The second chasm is wider, and needs a tall arch.",
      near_edge: xy(1780.0, 520.0),
      far_edge: xy(2090.0, 520.0),
      route: leap(xy(1750.0, 505.0), xy(2120.0, 505.0), 100.0),
    },
    Chasm {
      brief: "The last chasm is no wider than the first, but the cart is three times as heavy.",
      near_edge: xy(2890.0, 520.0),
      far_edge: xy(3130.0, 520.0),
      route: leap(xy(2860.0, 505.0), xy(3160.0, 505.0), 80.0),
    },
  ],
  depots: [Depot { x: 1380.0, crate_weight: 100 }, Depot { x: 2490.0, crate_weight: 100 }],
  fixtures: [
    plate(600.0, 740.0, 520.0),
    plate(980.0, 1120.0, 520.0),
    plate(1640.0, 1780.0, 520.0),
    plate(2090.0, 2230.0, 520.0),
    plate(2750.0, 2890.0, 520.0),
    plate(3130.0, 3270.0, 520.0),
  ],
  cart_weight: 100,
  cell: xy(1935.0, 320.0),
}

const drop_forge = Hall {
  name: "Drop Forge",
  width: 5120.0,
  chasms: [
    Chasm {
      brief: "The floor drops away. Clamp, and arch out before you come down.",
      near_edge: xy(740.0, 430.0),
      far_edge: xy(990.0, 530.0),
      route: leap(xy(710.0, 415.0), xy(1020.0, 515.0), 70.0),
    },
    Chasm {
      brief: "A slab hangs low over this one. Arch a little, and leave the cart room on top.",
      near_edge: xy(1790.0, 530.0),
      far_edge: xy(2010.0, 530.0),
      route: leap(xy(1765.0, 515.0), xy(2035.0, 515.0), 35.0),
    },
    Chasm {
      brief: "The far edge is bare, and too far for one arch. Rest on the column halfway.",
      near_edge: xy(2810.0, 530.0),
      far_edge: xy(3180.0, 480.0),
      route: run_up(xy(2785.0, 515.0))
        + arch(xy(2785.0, 515.0), xy(2975.0, 495.0), 40.0)
        + arch(xy(3020.0, 495.0), xy(3205.0, 465.0), 45.0)
        + [xy(3250.0, 465.0)],
    },
    Chasm {
      brief: "There's nothing to clamp on this side. Climb by way of the hanging girder.",
      near_edge: xy(4000.0, 480.0),
      far_edge: xy(4350.0, 400.0),
      route: run_up(xy(3980.0, 465.0))
        + arch(xy(3980.0, 465.0), xy(4135.0, 435.0), 40.0)
        + arch(xy(4175.0, 435.0), xy(4375.0, 385.0), 55.0)
        + [xy(4420.0, 385.0)],
    },
  ],
  depots: [
    Depot { x: 1390.0, crate_weight: 60 },
    Depot { x: 2410.0, crate_weight: 60 },
    Depot { x: 3590.0, crate_weight: 60 },
  ],
  fixtures: [
    plate(600.0, 740.0, 430.0),
    plate(990.0, 1130.0, 530.0),
    plate(1650.0, 1790.0, 530.0),
    concrete(1730.0, 310.0, 2070.0, 400.0),
    plate(2010.0, 2150.0, 530.0),
    plate(2670.0, 2810.0, 530.0),
    steel(2960.0, 510.0, 3035.0, 2000.0),
    steel(4120.0, 450.0, 4190.0, 474.0),
    plate(4350.0, 4490.0, 400.0),
  ],
  cart_weight: 80,
  cell: xy(2940.0, 690.0),
}

const slag_works = Hall {
  name: "Slag Works",
  width: 6080.0,
  chasms: [
    Chasm {
      brief: "Five chasms to the gate. The first has no steel at all, so keep your arch low.",
      near_edge: xy(740.0, 590.0),
      far_edge: xy(910.0, 590.0),
      route: leap(xy(720.0, 575.0), xy(930.0, 575.0), 25.0),
    },
    Chasm {
      brief: "The next bank is a story up. Clamp, and arch high enough to come down on it.",
      near_edge: xy(1730.0, 590.0),
      far_edge: xy(1930.0, 470.0),
      route: leap(xy(1700.0, 575.0), xy(1960.0, 455.0), 85.0),
    },
    Chasm {
      brief: "The roof is too low for an arch. Stay flat, and go from one column to the next.",
      near_edge: xy(2750.0, 470.0),
      far_edge: xy(3120.0, 470.0),
      route: leap(xy(2725.0, 455.0), xy(3140.0, 455.0), 0.0),
    },
    Chasm {
      brief: "Both edges are bare. Climb to the hanging girder, clamp to it, and arch down.",
      near_edge: xy(3940.0, 470.0),
      far_edge: xy(4300.0, 560.0),
      route: run_up(xy(3915.0, 455.0))
        + arch(xy(3915.0, 455.0), xy(4075.0, 435.0), 35.0)
        + arch(xy(4125.0, 435.0), xy(4320.0, 545.0), 55.0)
        + [xy(4370.0, 545.0)],
    },
    Chasm {
      brief: "The last chasm, and a full load. Only a full arch, clamped at both feet, will do.",
      near_edge: xy(5100.0, 560.0),
      far_edge: xy(5400.0, 520.0),
      route: leap(xy(5075.0, 545.0), xy(5425.0, 505.0), 110.0),
    },
  ],
  depots: [
    Depot { x: 1340.0, crate_weight: 55 },
    Depot { x: 2350.0, crate_weight: 55 },
    Depot { x: 3530.0, crate_weight: 55 },
    Depot { x: 4700.0, crate_weight: 55 },
  ],
  fixtures: [
    plate(1590.0, 1730.0, 590.0),
    plate(1930.0, 2070.0, 470.0),
    plate(2610.0, 2750.0, 470.0),
    concrete(2700.0, -40.0, 3170.0, 375.0),
    steel(2850.0, 470.0, 2880.0, 2000.0),
    steel(2990.0, 470.0, 3020.0, 2000.0),
    plate(3120.0, 3260.0, 470.0),
    steel(3760.0, -40.0, 3792.0, 350.0),
    steel(4060.0, 450.0, 4140.0, 474.0),
    plate(4960.0, 5100.0, 560.0),
    plate(5400.0, 5540.0, 520.0),
  ],
  cart_weight: 80,
  cell: xy(3738.0, 120.0),
}

const arch_pieces = 10

// Points along a parabola that rises above the line between its ends.
pub fn arch(from: Vector, to: Vector, rise: F64) -> List<Vector> {
  List.filled_by(arch_pieces + 1, i => {
    share = F64(i) / F64(arch_pieces)
    from.mix(to, share) - xy(0.0, 4.0 * rise * share * (1.0 - share))
  })
}

// An arch, with some floor before it and after it. A head that's only just starting skips the first
// points of a line, and those mustn't be the arch's.
pub fn leap(from: Vector, to: Vector, rise: F64) -> List<Vector> {
  run_up(from) + arch(from, to, rise) + [to + xy(60.0, 0.0)]
}

fn run_up(takeoff: Vector) -> List<Vector> { [takeoff - xy(24.0, 0.0), takeoff - xy(12.0, 0.0)] }
