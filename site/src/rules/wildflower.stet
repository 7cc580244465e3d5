// The flowers that can be picked on the way. None of them is standing for election.
import json { Json }
import ./route { Stage }

pub table Wildflower | stage: Stage     | title: Str {
  musk_rose          | :apricot_terrace | "Musk Rose"
  balsam             | :millstone       | "Himalayan Balsam"
  indigo             | :weavers_shelf   | "Himalayan Indigo"
  marigold           | :brook           | "Marsh Marigold"
  primula            | :honey_cliff     | "Drumstick Primula"
  cobra_lily         | :gorge           | "Cobra Lily"
  clematis           | :swallows_eave   | "Mountain Clematis"
  giant_lily         | :stair           | "Giant Lily"
  cinquefoil         | :saltgate        | "Ruby Cinquefoil"
  aster              | :needle          | "Himalayan Aster"
  cowslip            | :last_barley     | "Sikkim Cowslip"
  gentian            | :icefall         | "Showy Gentian"
  brahma_kamal       | :peak            | "Brahma Kamal"
  edelweiss          | :house_beyond    | "Edelweiss"
}

pub Wildflower is Json

pub fn Wildflower.at(stage: Stage) -> Wildflower? {
  // Each stage before The Long Way Down has its own.
  claim (result is none) == (stage is :descent | :hall)
  claim every flower: Wildflower { (result == flower) == (flower.stage == stage) }

  Wildflower.all.first_where(flower => flower.stage == stage)
}
