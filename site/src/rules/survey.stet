// The shape of each stage. A point is a distance ahead of where the mule stands and a height above
// it, so one stage can be tuned without touching the others.
import ./route { Stage }

pub data Survey {
  // The last point is where the mule stands for the next stage.
  ground: List<(Int, Int)>,
  // Where a village holds out its ring for the box.
  ring: (Int, Int)? = none,
  // How far ahead the far ledge begins, if there's a gap to cross.
  far_edge: Int? = none,
}

pub fn survey_of(stage: Stage) -> Survey {
  match stage {
    :apricot_terrace => Survey {
      ground: [(160, 0), (380, 14), (600, 44), (760, 56), (900, 56)],
      ring: (340, 290),
    }
    :millstone => Survey {
      ground: [(160, 0), (340, 30), (560, 96), (680, 110), (820, 110)],
      ring: (210, 490),
    }
    :weavers_shelf => Survey {
      ground: [(160, 0), (480, -10), (820, 0), (1120, 40), (1300, 40)],
      ring: (760, 270),
    }
    :brook => Survey {
      ground: [
        (150, 0), (175, -130), (230, -330), (430, -330), (478, -150), (500, -20), (900, -20),
      ],
      far_edge: 500,
    }
    :honey_cliff => Survey {
      ground: [(160, 0), (420, 26), (640, 80), (780, 96), (920, 96)],
      ring: (330, 660),
    }
    :gorge => Survey {
      ground: [(130, 0), (160, -170), (250, -420), (740, -420), (815, -190), (850, 20), (1280, 20)],
      far_edge: 850,
    }
    :swallows_eave => Survey {
      ground: [
        (130, 0), (170, -210), (260, -440), (1140, -440), (1220, -250), (1250, -70), (1800, -70),
      ],
      ring: (620, 330),
      far_edge: 1250,
    }
    :stair => Survey {
      ground: [
        (130, 0), (190, -320), (400, -320), (440, -40), (490, 10), (510, 220), (560, 270),
        (580, 460), (1000, 460),
      ],
      far_edge: 580,
    }
    :saltgate => Survey {
      ground: [(160, 0), (520, 20), (900, 90), (1260, 150), (1460, 150)],
      ring: (920, 560),
    }
    :needle => Survey {
      ground: [
        (130, 0), (210, -380), (500, -380), (590, 60), (660, 330), (715, 130), (810, -380),
        (1190, -380), (1270, 40), (1750, 40),
      ],
      far_edge: 1270,
    }
    :last_barley => Survey {
      ground: [
        (130, 0), (165, -160), (260, -380), (1480, -380), (1570, -130), (1620, 110), (2120, 110),
      ],
      ring: (900, 500),
      far_edge: 1620,
    }
    :icefall => Survey {
      ground: [
        (130, 0), (200, -330), (520, -330), (610, 20), (700, 130), (760, 420), (830, 500),
        (860, 680), (1300, 680),
      ],
      far_edge: 860,
    }
    :peak => Survey {
      ground: [
        (160, 0), (300, 130), (390, 190), (520, 420), (590, 470), (700, 640), (790, 500),
        (860, 460), (1000, 220), (1100, 150), (1200, 40), (1750, 40),
      ],
      far_edge: 1200,
    }
    :house_beyond => Survey {
      ground: [(160, 0), (500, -14), (860, 0), (1080, 0)],
      ring: (560, 250),
    }
    :descent => Survey {
      ground: [
        (130, 0), (220, -380), (480, -700), (640, -1150), (1050, -1500), (1300, -2000),
        (1800, -2520), (2850, -2520), (2960, -2400), (3000, -2200), (3400, -2200),
      ],
      far_edge: 3000,
    }
    :hall => Survey { ground: [(1200, 0), (4000, 60)] }
  }
}
