// The shape of each stage. A point is a distance ahead of where the mule stands and a height above
// it, so one stage can be tuned without touching the others.
import ./aim { Aim }
import ./route { Stage }

pub data Survey {
  // The last point is where the mule stands for the next stage.
  ground: List<(Int, Int)>,
  // Where a village holds out its ring for the box.
  ring: (Int, Int)? = none,
  // How far ahead the far ledge begins, if there's a gap to cross.
  far_edge: Int? = none,
  // A throw that works. The tests make it, and it's shown to a player who is stuck.
  sure_aim: Aim? = none,
  flower_spot: SurveyedSpot? = none,
}

// Where a stage's wildflower grows, and the throw for it that README.md lists. A flower is larger
// where the camera stands further back, so that it can be seen on a phone. It `is_for_mule` if the
// box never touches it on that throw.
pub data SurveyedSpot { center: (Int, Int), radius: Int, aim: Aim, is_for_mule: Bool = false }

pub fn survey_of(stage: Stage) -> Survey {
  match stage {
    :apricot_terrace => Survey {
      ground: [(160, 0), (380, 14), (600, 44), (760, 56), (900, 56)],
      ring: (340, 290),
      sure_aim: Aim(40, 80),
      flower_spot: SurveyedSpot { center: (190, 220), radius: 45, aim: Aim(40, 80) },
    }
    :millstone => Survey {
      ground: [(160, 0), (340, 30), (560, 96), (680, 110), (820, 110)],
      ring: (210, 490),
      sure_aim: Aim(66, 90),
      flower_spot: SurveyedSpot { center: (60, 460), radius: 48, aim: Aim(72, 100) },
    }
    :weavers_shelf => Survey {
      ground: [(160, 0), (480, -10), (820, 0), (1120, 40), (1300, 40)],
      ring: (650, 250),
      sure_aim: Aim(26, 100),
      flower_spot: SurveyedSpot { center: (370, 355), radius: 48, aim: Aim(32, 100) },
    }
    :brook => Survey {
      ground: [
        (150, 0), (175, -130), (230, -330), (490, -330), (538, -150), (560, -20), (1040, -20),
      ],
      far_edge: 560,
      sure_aim: Aim(38, 92),
      flower_spot: SurveyedSpot { center: (160, 370), radius: 45, aim: Aim(58, 100) },
    }
    :honey_cliff => Survey {
      ground: [(160, 0), (420, 26), (640, 80), (780, 96), (920, 96)],
      ring: (330, 660),
      sure_aim: Aim(65, 100),
      flower_spot: SurveyedSpot { center: (100, 550), radius: 55, aim: Aim(69, 100) },
    }
    :gorge => Survey {
      ground: [(130, 0), (160, -170), (250, -420), (800, -420), (875, -190), (910, 20), (1340, 20)],
      far_edge: 910,
      sure_aim: Aim(50, 100),
      flower_spot: SurveyedSpot {
        center: (480, -10),
        radius: 55,
        aim: Aim(19, 100),
        is_for_mule: true,
      },
    }
    :swallows_eave => Survey {
      ground: [
        (130, 0), (170, -210), (260, -440), (1140, -440), (1220, -250), (1250, -70), (1800, -70),
      ],
      ring: (620, 330),
      far_edge: 1250,
      sure_aim: Aim(33, 74),
      flower_spot: SurveyedSpot {
        center: (400, 150),
        radius: 50,
        aim: Aim(47, 82),
        is_for_mule: true,
      },
    }
    :stair => Survey {
      ground: [
        (130, 0), (190, -320), (440, -320), (480, -40), (560, 10), (585, 220), (670, 270),
        (695, 460), (1160, 460),
      ],
      far_edge: 695,
      sure_aim: Aim(62, 100),
      flower_spot: SurveyedSpot { center: (130, 560), radius: 58, aim: Aim(70, 100) },
    }
    :saltgate => Survey {
      ground: [(160, 0), (520, 20), (900, 90), (1260, 150), (1460, 150)],
      ring: (820, 520),
      sure_aim: Aim(42, 100),
      flower_spot: SurveyedSpot {
        center: (500, 320),
        radius: 55,
        aim: Aim(46, 100),
        is_for_mule: true,
      },
    }
    :needle => Survey {
      ground: [
        (130, 0), (165, -190), (240, -380), (620, -380), (700, 20), (735, 90), (780, 370),
        (835, 170), (860, -60), (930, -380), (1380, -380), (1450, -170), (1480, 40), (1980, 40),
      ],
      far_edge: 1480,
      sure_aim: Aim(52, 100),
      flower_spot: SurveyedSpot {
        center: (530, 220),
        radius: 70,
        aim: Aim(39, 100),
        is_for_mule: true,
      },
    }
    :last_barley => Survey {
      ground: [
        (130, 0), (165, -160), (260, -380), (1480, -380), (1570, -130), (1620, 110), (2120, 110),
      ],
      ring: (900, 500),
      far_edge: 1620,
      sure_aim: Aim(37, 100),
      flower_spot: SurveyedSpot { center: (140, 560), radius: 58, aim: Aim(68, 90) },
    }
    :icefall => Survey {
      ground: [
        (130, 0), (200, -330), (520, -330), (610, 20), (700, 130), (760, 420), (830, 500),
        (860, 680), (1300, 680),
      ],
      far_edge: 860,
      sure_aim: Aim(65, 100),
      flower_spot: SurveyedSpot {
        center: (470, 320),
        radius: 70,
        aim: Aim(45, 100),
        is_for_mule: true,
      },
    }
    :peak => Survey {
      ground: [
        (160, 0), (320, 130), (420, 190), (570, 450), (650, 510), (790, 730), (890, 570),
        (960, 530), (1100, 260), (1200, 180), (1310, 40), (1860, 40),
      ],
      far_edge: 1310,
      sure_aim: Aim(66, 100),
      flower_spot: SurveyedSpot { center: (80, 640), radius: 68, aim: Aim(72, 100) },
    }
    :house_beyond => Survey {
      ground: [(160, 0), (500, -14), (860, 0), (1320, 0)],
      ring: (560, 250),
      sure_aim: Aim(26, 70),
      flower_spot: SurveyedSpot { center: (250, 380), radius: 45, aim: Aim(56, 52) },
    }
    :descent => Survey {
      ground: [
        (130, 0), (220, -380), (480, -700), (640, -1150), (1050, -1500), (1300, -2000),
        (1800, -2430), (3600, -2430), (3710, -2300), (3778, -2100), (4150, -2100),
      ],
      far_edge: 3778,
      sure_aim: Aim(28, 100),
    }
    :hall => Survey { ground: [(1200, 0), (4000, 60)] }
  }
}
